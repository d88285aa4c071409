import ./helpers { trial_of }
import ./search { decide }

const text = """
  To go:
    1. Let x be the result of calling "x".
    2. Let y be the result of calling "y".
    3. If x is at most 4 or x is 5 or x is y, return.
    4. Set x to 0.
    5. Optionally, do nothing.
    6. Call "a" with y.
  """

const observed =
  `run go; call "x" returned ?; call "y" returned ?; call "a" with 6 returned [?, 1]; returned`

test "a witness meets all that was assumed, even of a reply that the run forgot" {
  trial = trial_of(text, observed)
  :permitted(choices) = decide(trial, 1000) else panic("it's permitted")
  var limit = CheckLimit(1000)
  witness = find(trial, choices, edit limit)
  expect witness.events.filter_map(event => if event is :call(_, reply) {
    reply.written()
  } else {
    none
  }) == ["returned 7", "returned 6", "returned [undefined, 1]"]

  expect witness.choices == [0]
}

test "a run that doesn't match isn't confirmed" {
  expect not confirms(trial_of(text, observed), [], 1000)
}

test "a witness may change nothing but the holes in replies, and has to fill them all" {
  events = trial_of(text, observed).observation.events
  filled = observed.replace("?", "1")
  expect fills_in(trial_of(text, filled).observation.events, events)
  wrong = each(
    observed,
    filled.replace("with 6", "with 7"),
    filled.replace("[1, 1]", "[1, 2]"),
    filled.replace("[1, 1]", "[1]"),
    filled.replace(`"x" returned`, `"x" threw`),
    "{filled} 1",
    "{filled}; reported 1",
  )

  expect not fills_in(trial_of(text, wrong).observation.events, events)
}

test "a witness keeps two lists apart, though one has the values that it would pick first" {
  steps = each("Do nothing.", "Set y to 0.\n5. Optionally, do nothing.")
  source = """
    To go:
    1. Let x be the result of calling "x".
    2. Let y be the result of calling "y".
    3. If x is y, throw 1.
    4. {steps}
    6. Return x.
    """

  (reply, ending) = each(("[1, ?]", `[1, "0"]`), ("[?, ?]", `["0", "0"]`), ("[?, ?]", "[?, ?]"))
  trial = trial_of(
    source,
    "run go; call \"x\" returned ?; call \"y\" returned {reply}; returned {ending}",
  )
  expect decide(trial, 1000) is :permitted(choices) and confirms(trial, choices, 1000)
}

test "a run that costs too much to check is undecided, until the budget is larger" {
  step = each("set y to [x, x, x, x]", "queue a microtask, return")
  source = """
    To go:
    1. Let x be the result of calling "x".
    2. Let y be 0.
    3. For each n of [{"1, ".repeat(499)}1], {step}.
    4. Return x.
    """

  start = `run go; call "x" returned ?; returned`
  expect decide(trial_of(source, "{start} \"a\""), 10_000) is :permitted(_)
  trial = trial_of(source, "{start} \"{"a".repeat(200_000)}\"")
  expect decide(trial, 10_000) is :out_of_budget(_) and decide(trial, 500_000) is :permitted(_)
}
