import ./attempt { Attempt }
import ./helpers { report_of, trial_of }
import ./search { decide }

// Returns the least budget that settles an observation.
fn needed(text: Str, observed: Str) -> Int {
  trial = trial_of(text, observed)
  List
    .filled_by(20_000, budget => budget)
    .partition_point(budget => decide(trial, budget) is :out_of_budget(_))
}

test "an ordinary step costs 1" {
  step = each(
    "Note: nothing.",
    "Do nothing.",
    "Set x to x + 1 - x.",
    `If x is "a string of the length that a standard might have" or [1, 2] contains x, return.`,
  )

  costs = [10, 20].map(count => {
    steps = List.filled_by(count, number => "{number}. {step}\n").join("")
    needed("To go given x:\n{steps}", "run go with 0; returned")
  })

  expect costs[1] - costs[0] == 10
}

// This has 1,600 parts, which cost 100 to handle.
fn long_string() -> Text { "\"{"a".repeat(51_200)}\"" }

// Returns the price of the first step, in an algorithm whose x and shared s are long strings.
fn first_price(steps: Str) -> Int {
  text =
    "Shared s is {long_string()}.\nTo ignore given z:\n1. Return.\nTo go given x, log:\n1. {steps}"
  trial = trial_of(text, "run go with {long_string()}, []; returned")
  trial.prices.advance(trial.start)
}

test "a step pays for each large value that it may handle" {
  step = each(
    "Let y be VALUE.",
    "Let y be [1, VALUE].",
    "Append VALUE to log.",
    "Return VALUE.",
    "Throw VALUE.",
    "Call VALUE.",
    "Call \"a\" with 1, VALUE.",
    "Run ignore with VALUE.",
    "For each y of VALUE, break.",
    "If VALUE is 1, return.",
    "If 1 is 1 and (1 is 2 or 1 is VALUE), return.",
    "While VALUE is 1, return.",
  )

  expect first_price(step.replace("VALUE", "1")) == 1
  expect first_price(step.replace("VALUE", long_string())) == 101
  expect first_price(step.replace("VALUE", "x")) == 101
  expect first_price(step.replace("VALUE", "s")) == 101
  expect first_price(step.replace("VALUE", "x + x + x")) == 301
  expect first_price(step.replace("VALUE", "1{"+1".repeat(1599)}")) == 107
}

test "a Try pays for its Catch steps, and a Run for the variables that it makes" {
  expect first_price("Try, return.\n2. Catch {long_string()}, return.") == 101
  lets = List.filled_by(1600, number => "{number}. Let v{number} be 1.\n").join("")
  expect first_price("Run many.\nTo many:\n{lets}") == 101
}

test "queueing pays for the variables that it copies, and not for shared ones" {
  expect first_price("Queue a microtask, return s.") == 101
  expect first_price("Queue a task on \"a\", return s.") == 101
  expect first_price("Queue a task on s, return.") == 201
}

test "a leg pays for the queued variables that it begins to use, or that it stores" {
  text = "To go given x:\n1. For each source of [\"a\", \"b\", \"c\"], queue a task on source, call source."
  trial = trial_of(text, "run go with {long_string()}; returned; call \"a\"")
  start = Attempt.first(trial).follow(trial, 0, 10_000).attempt
  (stored, wrong) = (start.follow(trial, 0, 10_000), start.follow(trial, 1, 10_000))
  expect stored.stop is :paused and stored.cost / 100 == 3

  // This one also ends with its task's own copy.
  expect wrong.stop is :diverged and wrong.cost / 100 == 1 + 4
}

test "a callback's reply is paid for only by an attempt that gets it" {
  text = "To go:\n1. Do one of:\n 1. Call \"b\".\n 2. Call \"a\"."
  expect needed(text, "run go; call \"a\" returned {long_string()}; returned")
    == needed(text, "run go; call \"a\" returned 1; returned") + 100
}

test "a choice pays for the step that a report would quote" {
  text = "To go:\n1. For each x of [1, 2, 3] in any order, note: WORDS"

  // The line has four steps to run, and two choices to make.
  expect needed(text.replace("WORDS", long_string()), "run go; returned")
    == needed(text, "run go; returned") + 600
}

test "a step that the budget doesn't cover isn't begun" {
  text = "To go given x:\n1. Let y be [x{", x".repeat(99)}]."
  verdict = decide(trial_of(text, "run go with {long_string()}; returned"), 5000)
  expect verdict is :out_of_budget(furthest)
    and furthest.attempt.machine.variables.own.values[1] is none
}

test "a call that a report would print is paid for" {
  text = "To go given x:\n1. Call \"a\" with x{", x".repeat(99)}."
  verdict = decide(trial_of(text, "run go with {long_string()}; returned"), 20_000)
  expect verdict is :out_of_budget(_)
}

test "whatever a step builds, a report has under a kilobyte for each unit of budget" {
  step = each(
    "Call \"a\" with VALUE.",
    "Return VALUE.",
    "Throw VALUE.",
    "Call VALUE.",
    "Return 1 + x.",
    "If VALUE is less than 1, return.",
    "For each z of VALUE in any order, note: nothing.",
  )

  // Each of these characters is printed as six.
  observed = "run go with \"{`\u0001`.repeat(3200)}\"; threw 1"
  text = "To go given x:\n1. {step.replace("VALUE", "[x{", x".repeat(19)}]")}"
  for budget in 10..2000 by 10 {
    expect report_of(text, observed, budget, is_trace: true).size < 1000 * budget
  }
}

test "a ? costs as much as the value that it turns out to be" {
  seen = "run go; call \"x\" returned ?; call \"a\" with VALUE; returned"
  costs = ["x", "1"].map(item => {
    text = "To go:\n1. Let x be the result of calling \"x\".\n2. Call \"a\" with x.\n3. Let y be [{item}]."
    needed(text, seen.replace("VALUE", long_string()))
  })

  expect costs[0] - costs[1] >= 100
}

test "a line pays for each ? that a large value may fill" {
  text = "To go:\n1. Let x be the result of calling \"x\".\n2. Call \"a\" with x{", x".repeat(99)}."
  seen = "run go; call \"x\" returned ?; call \"a\" with VALUE{", ?".repeat(99)}; returned"
  expect needed(text, seen.replace("VALUE", "1")) < 200
  expect needed(text, seen.replace("VALUE", long_string())) > 10_000
}
