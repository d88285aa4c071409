// These tests judge observations in which the text uses a reply that wasn't recorded.
import ./helpers { trial_of }
import ./search { decide }

// The text begins by getting x and y, which the observation has as `replies`.
fn verdict(steps: Str, observed: Str, replies: (Str, Str) = ("?", "?")) -> Text {
  var text =
    "To go:\n1. Let x be the result of calling \"x\".\n2. Let y be the result of calling \"y\".\n"
  for index, step in steps.split_text("; ").list() { text.add("{index + 3}. {step}.\n") }
  start = "run go; call \"x\" returned {replies.0}; call \"y\" returned {replies.1}"
  match decide(trial_of(text, "{start}; {observed}"), 100_000) {
    :permitted(_) => "permitted"
    :not_permitted(_, expected) => expected.join(" / ")
    :out_of_budget(_) => "out of budget"
    :mistaken(stuck) => if stuck.attempt.machine.status is :mistaken(message) {
      message
    } else {
      ""
    }
  }
}

test "a reply is one value wherever it's passed on, and each is on its own" {
  steps = `call "a" with x, y; return [y, x]`
  expect verdict(steps, `call "a" with 1, 2; returned [2, 1]`) == "permitted"
  expect verdict(steps, `call "a" with 1, 1; returned [?, 1]`) == "permitted"
  expect verdict(steps, `call "a" with 1, ?; returned [1, 2]`) == "returned [?, 1]"
  expect verdict(`call "a" with x, x`, `call "a" with 1, 2; returned`) == `call "a" with ?, ?`
}

test "a ? in a line's arguments has nothing to do with one in its reply" {
  steps = `let z be the result of calling "z" with x, 1; call "a" with x, z`
  expect verdict(steps, `call "z" with ?, ? returned ?; call "a" with 2, 3; returned`)
    == "permitted"
  expect verdict(steps, `call "z" with [?], ? returned [?]; call "a" with [2], [3]; returned`)
    == "permitted"
}

test "a reply's list keeps its size and its recorded items" {
  observed = each("[2, 3]", "?", "[?, 3]")
  expect verdict("return x", "returned {observed}", ("[?, 3]", "?")) == "permitted"
  wrong = each("[2]", "[2, 4]", "[?, ?, ?]", "3")
  expect verdict("return x", "returned {wrong}", ("[?, 3]", "?")) == "returned [?, 3]"
}

test "a condition on a reply may go either way, but only as one value would" {
  steps = `if x is 1, call "a"; if x is 2, call "b"; if x is not 1, call "c"`
  observed = each(`call "a"`, `call "b"; call "c"`, `call "c"`)
  expect verdict(steps, "{observed}; returned") == "permitted"
  expect verdict(steps, `call "a"; call "b"; returned`) == "returned undefined"
  expect verdict(steps, "returned") == `call "a" / call "b" / call "c"`
}

test "what a condition assumed holds for the lines that follow" {
  steps = `if x is y, call "same"; call "a" with x, y`
  expect verdict(steps, `call "a" with [1, ?], [?, 2]; returned`) == "permitted"
  expect verdict(steps, `call "same"; call "a" with [1, ?], [?, 2]; returned`) == "permitted"
  expect verdict(steps, `call "a" with [1], [1]; returned`) == `call "a" with ?, ? / call "same"`
  expect verdict(steps, `call "same"; call "a" with 1, 2; returned`) == `call "a" with ?, ?`
}

test "lists with replies in them are compared item by item" {
  steps = `if [x, y] is [1, 2], call "a"; if [x, 3] contains y, call "b"`
  expect verdict(steps, "{each(`call "a"`, `call "b"`)}; returned") == "permitted"
  expect verdict(steps, `call "a"; call "b"; returned`) == "returned undefined"
}

test "a reply that's put in a list isn't itself a list" {
  steps = `let log be []; append x to log; call "a" with x`
  expect verdict(steps, `call "a" with 1; returned`) == "permitted"
  expect verdict(steps, `call "a" with [1]; returned`) == `call "a" with ?`
  expect verdict(`call "a" with x; return [x]`, `call "a" with [1]; returned ?`)
    == "a list can't hold another list"
}

test "an error that wasn't recorded may be caught by any Catch, or by none" {
  source = each(`call "t"`, "throw x")
  steps = "try, {source}; catch 1 or 2 as e, return e; catch 2 or 3, call \"a\"; call \"b\""
  thrown = if source == "throw x" { "" } else { `call "t" threw ?; ` }
  observed = each("returned 1", "returned 2", `call "a"; call "b"; returned`, "threw 4", "threw ?")
  expect verdict(steps, "{thrown}{observed}") == "permitted"
  wrong = each("returned 3", "threw 2", `call "b"; returned`)
  expect verdict(steps, "{thrown}{wrong}") == `call "a" / returned 1 / returned 2 / threw ?`
}

test "an error that a task reports is the one that was thrown" {
  steps = "queue a microtask, throw x; return x"
  expect verdict(steps, "returned ?; reported 1") == "permitted"
  expect verdict(steps, "returned 2; reported 1") == "reported 2"
}

test "lines that would be printed alike are listed once" {
  expect verdict("optionally, return x; return y", "threw 1") == "returned ?"
}

test "what's assumed of a reply is kept, wherever the run has put the reply" {
  // Each of these leaves x in just one place, makes choices, and then returns it.
  place = each(
    "Set kept to x.\n3. Set x to 0.\n4. Run choose.\n5. Call \"a\" with kept.",
    "Run choose.\n3. Call \"a\" with x.",
    "For each item of [0, x]:\n 1. Set x to 0.\n 2. Run choose.\n 3. If item is not 0, call \"a\" with item.",
    "Let all be [0, x].\n3. Set x to 0.\n4. For each item of all in any order:\n 1. Set all to 0.\n 2. Run choose.\n 3. If item is not 0, call \"a\" with item.",
    "Queue a task on \"s\", call \"a\" with x.\n3. Set x to 0.\n4. Run choose.",
    "Queue a microtask, call \"a\" with x.\n3. Set x to 0.\n4. Run choose.",
    "Set kept to x.\n3. Set x to 0.\n4. Queue a microtask, run choose.\n5. Set x to kept.\n6. Set kept to 0.\n7. Perform a microtask checkpoint.\n8. Call \"a\" with x.",
  )

  text = """
    Shared kept is 0.
    To go:
    0. Let x be the result of calling "x".
    1. If x is 1, throw 0.
    2. {place}
    To choose:
    1. Optionally, do nothing.
    """

  for (value, is_possible) in [(1, false), (2, true)] {
    call = "call \"a\" with {value}"
    rest = if place.starts_with("Queue") { "returned; {call}" } else { "{call}; returned" }
    trial = trial_of(text, "run go; call \"x\" returned ?; {rest}")
    expect (decide(trial, 10_000) is :permitted(_)) == is_possible
  }
}

test "forgetting one reply doesn't free another that had to differ with it" {
  steps = `if x is [y, 1], return; call "a" with y; set y to 0; optionally, do nothing; return x`
  expect verdict(steps, `call "a" with 5; returned [5, 2]`) == "permitted"
  expect verdict(steps, `call "a" with 5; returned [5, 1]`) == "returned ?"
}

test "guesses about replies that the text is done with don't multiply" {
  text = """
    To go given names:
      1. For each name of names:
        1. Try, let answer be the result of calling name.
        2. Catch "A" or "B", continue.
        3. Catch any error, continue.
        4. If answer is false or answer is [], do nothing.
    """

  names = List.filled_by(500, number => "\"{number}\"")
  reply = each("returned ?", "threw ?")
  calls = names.map(name => "call {name} {reply}").join("; ")
  trial = trial_of(text, "run go with [{names.join(", ")}]; {calls}; threw 1")
  expect decide(trial, 1_000_000) is :not_permitted(furthest, _) and furthest.attempt.matched == 500
}

test "a number that wasn't recorded stays within what the conditions assumed" {
  steps = `if x is greater than 500, call "a"; if x is at most 501, call "b"; return x`
  observed =
    each(`call "a"; call "b"; returned 501`, `call "a"; returned 502`, `call "b"; returned ?`)
  expect verdict(steps, observed) == "permitted"
  expect verdict(steps, `call "a"; call "b"; returned 500`) == "returned 501"
  expect verdict(steps, `call "a"; returned ` + each("501", `"502"`)) == `call "b" / returned ?`
  expect verdict(steps, "returned ?") == `call "a" / call "b"`
}

test "a sum is worked backward from the line that shows it" {
  steps = `let z be 1000000 - x + 5; call "a" with z - 2, x - x; return x`
  expect verdict(steps, `call "a" with 3, 0; returned 1000000`) == "permitted"
  expect verdict(steps, `call "a" with 4, 0; returned 1000000`) == "returned 999999"
  expect verdict(steps, `call "a" with ?, 1; returned ?`) == `call "a" with ?, 0`
}

test "a sum that wouldn't fit matches nothing, and is a mistake only if it never fits" {
  most = Int.max_value()
  expect verdict("let z be x + 1; return x", "returned {most - 1}") == "permitted"
  expect verdict("let z be x + 1; return x", "returned {most}") == "returned ?"
  expect verdict("if x is at most -{most}, return x + {most} + {most}", "returned {most}")
    == "permitted"
  expect verdict("if x is greater than 0, return x + {most}", "returned 1")
    == "the sum doesn't fit in 64 bits"
  expect verdict("if x is at least 0 and x is not 0, return x + {most}", "returned 1")
    == "the sum doesn't fit in 64 bits"
}

test "a reply that's known not to be a number is a mistake as one" {
  expect verdict(`if x is "a", return x + 1`, "returned 1") == `"a" isn't a number`
}

test "two numbers that weren't recorded may be added or compared" {
  expect verdict(`call "a" with x + y; return x`, `call "a" with 1000; returned -30`) == "permitted"
  expect verdict("return x + x", "returned 84") == "permitted"
  steps = `if x is less than y, call "a" with x, y`
  expect verdict(steps, `call "a" with 512, 1024; returned`) == "permitted"

  // There's always another pair to try.
  expect verdict(steps, `call "a" with 2, 1; returned`) == "out of budget"
}

test "numbers can't all differ if there aren't enough of them" {
  steps = """
    let z be the result of calling "z"
    if x is y or y is z or z is x, return
    for each n of [x, y, z], if n is less than 1 or n is greater than MOST, return
    call "a"
    """.replace("\n", "; ")

  observed = `call "z" returned ?; call "a"; returned`
  expect verdict(steps.replace("MOST", "3"), observed) == "permitted"
  expect verdict(steps.replace("MOST", "2"), observed) == "returned undefined"
}

test "a reply may be a list of any size" {
  steps = `for each item of x, call "a" with item; append 3 to x; return x`
  observed = each(
    "returned [3]",
    `call "a" with 1; call "a" with ?; returned [?, 2, 3]`,
    `call "a" with ?; `.repeat(30) + "returned ?",
  )

  expect verdict(steps, observed) == "permitted"
  expect verdict(`if x contains "b" and x does not contain y, return x`, `returned ["a", "b"]`)
    == "permitted"

  // There's always a longer one to try.
  expect verdict(steps, `call "a" with 1; returned [2, 3]`) == "out of budget"
}

test "a reply may name a callback, and is then a string" {
  steps = "call x; call y; return x"
  expect verdict(steps, `call "a"; call "b"; returned "a"`) == "permitted"
  expect verdict(steps, `call "a"; call "b"; returned "b"`) == `returned "a"`
  expect verdict(steps, `call "a" with 1; returned ?`) == "call ?"
}

test "a reply may be a task's source, which is the same as another just if they're equal" {
  steps = `queue a task on x, call "a"; queue a task on y, call "b"; queue a task on "s", call "c"; return [x, y]`
  ending = each("?", `["p", "q"]`, `["q", "p"]`)
  expect verdict(steps, `returned ENDING; call "c"; call "b"; call "a"`.replace("ENDING", ending))
    == "permitted"
  expect verdict(steps, `returned ["p", "p"]; call "c"; call "b"; call "a"`) == `call "a"`
  expect verdict(steps, `returned [?, "s"]; call "c"; call "b"; call "a"`) == `call "a" / call "b"`
  expect verdict(steps, `returned [1, ?]`)
    == `returned ["s", "s"] / returned ["s", ?] / returned [?, "s"] / returned [?, ?]`
}

test "a source that's settled later keeps its tasks in order" {
  steps = `queue a task on x, call "a"; call "t" with x; queue a task on "s", call "b"`
  expect verdict(steps, `call "t" with "s"; returned; call "b"; call "a"`) == `call "a"`
  expect verdict(steps, `call "t" with "r"; returned; call "b"; call "a"`) == "permitted"
}

test "a reply can't be used as two kinds of value" {
  expect verdict("let z be x + 1; call x", "returned") == "? isn't a string"
  expect verdict("let z be [x]; append 1 to x", "returned") == "? isn't a list"
  expect verdict("queue a task on x, return; return x + 1", "returned ?") == "? isn't a number"
}
