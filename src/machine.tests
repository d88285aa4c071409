import ./parser

// Runs the first algorithm with the given choices, and says what it called and how it ended. A
// callback named "bad" throws, and any other returns its own name.
fn play(source: Str, choices: [Size] = [], arguments: [Value] = []) -> Text {
  standard = parser.parse(source)
  var machine = Machine(standard.algorithms[0], arguments), left = choices.reversed(), story = ""
  loop {
    match copy machine.status {
      :ready => machine.advance(standard)
      :choosing(_) => machine.choose(left.pop() else panic("too few choices"))
      :calling(call, _) => {
        story.add("{call.callback}{call.arguments.map(value => " {value.written()}").join("")}; ")
        name = Value.string(call.callback)
        machine.answer(if call.callback == "bad" { :threw(name) } else { :returned(name) })
      }
      :finished(outcome) => {
        if not left.is_empty() { panic("too many choices") }
        return story + outcome.written()
      }
      :mistaken(message) => return "{story}step {standard.step(machine.at).number}: {message}"
    }
  }
}

test "steps run in order, and pass values along" {
  text = """
    To greet given name:
      1. Let answer be the result of calling name with 1, null.
      2. Note: nothing happens here.
      3. Call "b" with answer.
      4. Set answer to 7.
      5. Return answer.
    """

  expect play(text, arguments: [:string("a")]) == `a 1 null; b "a"; returned 7`
}

test "an optional step runs or doesn't, and an early exit skips the rest" {
  text = """
    To go:
      1. Optionally:
        1. Call "a".
        2. Optionally, abort these steps.
      2. Call "b".
    """

  expect play(text, [0, 0]) == "a; returned undefined"
  expect play(text, [0, 1]) == "a; b; returned undefined"
  expect play(text, [1]) == "b; returned undefined"
}

test "unordered steps each run once, and whole" {
  text = """
    To go:
      1. In any order:
        1. Call "a".
        2. In either order:
          1. Call "b".
          2. Call "c".
        3. Call "d".
    """

  expect play(text, [0, 0, 0]) == "a; b; c; d; returned undefined"
  expect play(text, [2, 1, 1]) == "d; c; b; a; returned undefined"
}

test "just one alternative runs" {
  text = "To go:\n1. Do one of:\n 1. Call \"a\".\n 2. Call \"b\".\n2. Return 1."
  expect play(text, [0]) == "a; returned 1" and play(text, [1]) == "b; returned 1"
}

test "an error skips the remaining steps, even of an unordered group" {
  text = """
    To go:
      1. In any order:
        1. Call "a".
        2. Call "bad".
        3. Throw "TypeError".
      2. Call "c".
    """

  expect play(text, [0, 0]) == `a; bad; threw "bad"`
  expect play(text, [2]) == `threw "TypeError"`
}

test "a step that makes no sense is a mistake" {
  expect play("To go:\n1. Optionally, let x be 1.\n2. Return x.", [1])
    == "step 2: `x` has no value yet"
  expect play("To go:\n1. Call 5.") == "step 1: 5 isn't a string"
}
