import ./helpers { trial_of }

fn verdict(text: Str, observed: Str, budget: Budget = 100_000) -> Text {
  trial = trial_of(text, observed)
  match decide(trial, budget) {
    :permitted(choices) => "permitted by {choices}"
    :not_permitted(furthest, expected) => "no: {position(trial, furthest)}: {expected.join(" / ")}"
    :out_of_budget(furthest) => "out of budget: {position(trial, furthest)}"
    :mistaken(stuck) => "mistaken: {position(trial, stuck)}"
  }
}

fn position(trial: Trial, failed: Trail) -> Text {
  number = trial.standard.step(failed.attempt.machine.at).number
  "step {number} after {failed.attempt.matched} by {failed.choices}"
}

// Returns a text whose first step is an unordered group.
fn group(size: Size, step: fn(Int) -> Text) -> Text {
  "To go:\n1. In any order:\n" + List.filled_by(size, n => " {n}. {step(n)}\n").join("")
}

const commit = """
  To go:
    1. Optionally, call "scroll".
    2. In either order:
      1. Call "input".
      2. Call "change".
    3. Return true.
  """

test "a run that uses the freedoms is found" {
  expect verdict(commit, `run go; call "change"; call "input"; returned true`)
    == "permitted by [1, 1]"
  expect verdict(commit, `run go; call "scroll"; call "input"; call "change"; returned true`)
    == "permitted by [0, 0]"
}

test "the furthest attempt is the one that reproduced most, and then the latest in the text" {
  expect verdict(commit, `run go; call "change"; call "blur"; returned true`)
    == `no: step 2.1 after 1 by [1, 1]: call "input"`
  expect verdict(commit, `run go; call "input"; call "change"; returned false`)
    == "no: step 3 after 2 by [1, 0]: returned true"
  expect verdict(commit, "run go; returned true")
    == `no: step 2.2 after 0 by [1, 1]: call "change" / call "input" / call "scroll"`
}

test "too small a budget is undecided, and any larger one gives the same verdict" {
  observed = "run go; call \"change\"; call \"input\"; returned {each(true, false)}"
  verdicts = List.filled_by(100, budget => verdict(commit, observed, budget))
  needed = verdicts.count(found => found.starts_with("out of budget"))
  expect 5 < needed < 100
  expect verdicts[needed..].all(found => found == verdict(commit, observed))
}

test "an undecided search says how far it got" {
  expect verdict("To go:\n1. Note: a\n2. Note: b\n3. Note: c", "run go; returned", 2)
    == "out of budget: step 2 after 0 by []"
}

test "a mistake in the text doesn't convict an implementation, or hide a run that matches" {
  text = "To go:\n1. Optionally, call 5.\n2. Return 1."
  expect verdict(text, "run go; returned 2") == "mistaken: step 1 after 0 by [0]"
  expect verdict(text, "run go; returned 1") == "permitted by [1]"
}

test "the observation steers the search through a large unordered group" {
  calls = List.filled_by(40, n => "call \"{39 - n}\"; ").join("")
  expect verdict(group(40, n => "Call \"{n}\"."), "run go; {calls}returned")
    .starts_with("permitted by [39, 38, ")
}

test "silent unordered steps don't take a factorial of attempts" {
  expect verdict(group(10, _ => "Do nothing."), "run go; returned 1").starts_with("no:")
  expect verdict(group(40, _ => "Do nothing."), "run go; returned").starts_with("permitted")
  expect verdict(group(40, _ => "Do nothing."), "run go; returned 1").starts_with("out of budget")
}

test "a later step is further than any step inside an earlier one" {
  text = """
    To go:
      1. Optionally, run helper.
      2. Call "a".
    To helper:
      7. Call "b".
    """

  expect verdict(text, "run go; returned") == `no: step 2 after 0 by [1]: call "a" / call "b"`
}

test "an attempt that finished an algorithm is further than one that stopped inside it" {
  text = """
    To go:
      9. Run helper.
    To helper:
      1. Optionally, call "a".
      2. Return.
    """

  expect verdict(text, "run go; threw 1")
    == `no: step 9 after 0 by [1]: call "a" / returned undefined`
}

test "an endless recursion runs out of budget, and doesn't hide a run that matches" {
  text = "To go:\n1. Optionally, run sink.\nTo sink:\n1. Run sink."
  expect verdict(text, "run go; returned") == "permitted by [1]"
  expect verdict(text, "run go; returned 1").starts_with("out of budget")
}

test "an endless loop doesn't hide a run that matches" {
  body = each("set n to n + 1", "optionally, set n to n + 1")
  text = "To go:\n1. Let n be 0.\n2. Optionally, while true, {body}.\n3. Return 1."
  expect verdict(text, "run go; returned 1") == "permitted by [1]"
  expect verdict(text, "run go; returned 2").starts_with("out of budget")
}

test "a recursion that may always go deeper doesn't hide a match that takes nine choices" {
  text = """
    To go:
      1. Run helper with 0.
    To helper given x:
      1. Optionally:
        1. Try:
          1. Let x be 1.
          2. If x is less than 2, run helper with x + 1.
          3. Return x - x.
        2. Catch 1 or 2, return x - x.
      2. Optionally, do one of:
        1. Return x.
        2. Throw x.
        3. If x is less than 2, run helper with x + 1.
      3. Call "0" with [x].
    """

  expect verdict(text, "run go; threw 2") == "permitted by [1, 0, 2, 1, 0, 2, 1, 0, 1]"
}

test "a loop that comes back to the same state is searched to the end" {
  text = "To go:\n1. While true:\n 1. Optionally, call \"a\".\n 2. Optionally, break."
  expect verdict(text, `run go; call "a"; call "a"; returned`) == "permitted by [0, 1, 0, 0]"
  expect verdict(text, `run go; call "a"; call "b"; returned`)
    == `no: step 1.2 after 1 by [0, 0]: call "a" / returned undefined`
}

test "a long string or name costs budget for as long as a run holds it" {
  template = each(
    "1. Try, run count.\n2. Catch \"WORD\", return.",
    "1. Try, run count.\n2. Catch 1 as WORD, return.",
    "1. For each WORD of [1], run count.",
    "1. Let WORD be the result of running count.",
  )

  count = "To count:\n1. Let n be 0.\n2. While n is less than 2000, set n to n + 1."
  for (length, start) in [(1, "permitted"), (100_000, "out of budget")] {
    text = "To go:\n{template.replace("WORD", "w".repeat(length))}\n{count}"
    expect verdict(text, "run go; returned", 10_000).starts_with(start)
  }
}

test "running out of budget is the reason given, even after a mistake" {
  text = "To go:\n1. Let n be 0.\n2. Optionally, call 5.\n3. While true, set n to n + 1."
  expect verdict(text, "run go; returned").starts_with("out of budget")
}

test "silent tasks don't take a factorial of attempts, in whatever order they're queued" {
  text = group(10, n => "Queue a task on \"{n}\", let x be {n}.")
  expect verdict(text, `run go; returned; call "a"`, 200_000).starts_with("no:")
}

test "a task that may poll forever doesn't hide a run that matches" {
  text = """
    Shared is-done is false.
    To go:
      1. Run poll with 0.
      2. Queue a task on "{each("a", "z")}", set is-done to true.
    To poll given n:
      1. If is-done is true, call "done" with n.
      2. Otherwise, queue a task on "m", run poll with n + 1.
    """

  expect verdict(text, `run go; returned; call "done" with 4`).starts_with("permitted")
  expect verdict(text, `run go; returned; call "done" with 0`).starts_with("out of budget")
}
