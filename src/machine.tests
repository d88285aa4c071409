// These tests run a machine by itself, with no observation to steer it.
import ./parser
import ./strings { String }

// A callback named "bad" throws, and any other returns its own name.
fn reply_to(call: Call) -> Outcome {
  if call.callback == :string(String("bad")) {
    :threw(call.callback)
  } else {
    :returned(call.callback)
  }
}

// Runs a machine until it's finished or mistaken, and returns the lines that a tester would log.
pub fn run_to_end(
  edit machine: Machine,
  standard: Standard,
  choose: fn(Freedom) -> Size,
) -> List<Event> {
  var lines = List<Event>()
  loop {
    line: Event = match copy machine.status {
      :ready => {
        machine.advance(standard)
        continue
      }
      :choosing(freedom) => {
        machine.choose(choose(freedom))
        continue
      }
      :calling(call, _) => :call(call, reply_to(call))
      :announcing(notice) => :notice(notice)
      :finished | :mistaken(_) => return lines
    }

    expect machine.fits(line)
    machine.pass(line)
    lines.push(line)
  }
}

fn in_brief(line: Event) -> Text {
  :call(call, _) = line else return line.written()
  arguments = call.arguments.map(value => " {value.written()}").join("")
  "{call.callback.written().trim_chars("\"")}{arguments}"
}

// Runs the first algorithm with the given choices, and says what it called and how it ended.
fn play(source: Str, choices: [Size] = [], arguments: [Value] = []) -> Text {
  standard = parser.parse(source)
  var machine = Machine(standard, standard.algorithms[0], arguments), left = choices.reversed()
  lines = run_to_end(edit machine, standard, _ => left.pop() else panic("too few choices"))
  var story = lines.map(line => in_brief(line))
  if machine.status is :mistaken(message) {
    story.push("step {standard.step(machine.at).number}: {message}")
  } else if not left.is_empty() {
    panic("too many choices")
  }

  story.join("; ")
}

test "steps run in order, and pass values along" {
  text = """
    To greet given name:
      1. Let answer be the result of calling name with 1, null.
      2. Note: nothing happens here.
      3. Call "b" with answer.
      4. Set answer to 7.
      5. Return answer.
    """

  expect play(text, arguments: [:string(String("a"))]) == `a 1 null; b "a"; returned 7`
}

test "an optional step runs or doesn't, and an early exit skips the rest" {
  text = """
    To go:
      1. Optionally:
        1. Call "a".
        2. Optionally, abort these steps.
      2. Call "b".
    """

  expect play(text, [0, 0]) == "a; returned undefined"
  expect play(text, [0, 1]) == "a; b; returned undefined"
  expect play(text, [1]) == "b; returned undefined"
}

test "unordered steps each run once, and whole" {
  text = """
    To go:
      1. In any order:
        1. Call "a".
        2. In either order:
          1. Call "b".
          2. Call "c".
        3. Call "d".
    """

  expect play(text, [0, 0, 0]) == "a; b; c; d; returned undefined"
  expect play(text, [2, 1, 1]) == "d; c; b; a; returned undefined"
}

test "just one alternative runs" {
  text = "To go:\n1. Do one of:\n 1. Call \"a\".\n 2. Call \"b\".\n2. Return 1."
  expect play(text, [0]) == "a; returned 1" and play(text, [1]) == "b; returned 1"
}

test "doing nothing is an alternative, or a member of an unordered group" {
  substeps = " 1. Do nothing.\n 2. Call \"a\".\n2. Return 1."
  expect play("To go:\n1. Do one of:\n{substeps}", [0]) == "returned 1"
  expect play("To go:\n1. In any order:\n{substeps}", [each(0, 1)]) == "a; returned 1"
}

test "notes leave no order to choose" {
  expect play("To go:\n1. In any order:\n 1. Note: a\n 2. Note: b\n2. Return 1.") == "returned 1"
  expect play("To go:\n1. In any order:\n 1. Note: a\n 2. Return 1.") == "returned 1"
}

test "a step that makes no sense is a mistake" {
  expect play("To go:\n1. Optionally, let x be 1.\n2. Return x.", [1])
    == "step 2: `x` has no value yet"
  expect play("To go:\n1. Call 5.") == "step 1: 5 isn't a string"
}

test "the first branch whose condition holds is taken" {
  text = """
    To sort given n:
      1. If n is less than 0, then call "negative".
      2. Otherwise, if n is 0, then:
        1. Call "zero".
      3. Otherwise:
        1. Call "positive".
      4. Return n + 10 - 1.
    """

  expect play(text, arguments: [:number(-1)]) == "negative; returned 8"
  expect play(text, arguments: [:number(0)]) == "zero; returned 9"
  expect play(text, arguments: [:number(1)]) == "positive; returned 10"
  expect play(text, arguments: [:null]) == "step 1: null isn't a number"
  expect play(text, arguments: [:number(Int.max_value())])
    == "positive; step 4: the sum doesn't fit in 64 bits"
}

fn holds(condition: Str) -> Bool {
  story = play("To go:\n1. If {condition}, return 1.\n2. Return 0.")
  if not story.starts_with("returned") { panic("the condition has a mistake") }
  story == "returned 1"
}

test "each comparison means what it says" {
  (a, b) = (each(-1..=1), 0)
  expect holds("{a} is {b}") == (a == b) and holds("{a} is not {b}") == (a != b)
  expect holds("{a} is less than {b}") == (a < b) and holds("{a} is greater than {b}") == (a > b)
  expect holds("{a} is at most {b}") == (a <= b) and holds("{a} is at least {b}") == (a >= b)
}

test "conditions convert nothing, and stop once their answer is known" {
  expect not holds(`null is undefined or 1 is "1" or 0 is false`)
  expect holds("(1 is 2 or 2 is 2) and 3 is 3") and not holds("1 is 1 and 1 is 2")
  expect holds("1 is 1 or null is less than 1") and not holds("1 is 2 and null is less than 1")
}

test "an If and its Otherwise are one member of an unordered group" {
  text = """
    To go:
      1. In either order:
        1. If 1 is 2, call "a".
        2. Otherwise, call "b".
        3. Call "c".
    """

  expect play(text, [0]) == "b; c; returned undefined"
  expect play(text, [1]) == "c; b; returned undefined"
}

test "an algorithm has its own variables, and an exit leaves only the innermost one" {
  text = """
    To go:
      1. Let n be 5.
      2. Let total be the result of running Add Up with 3.
      3. Let nothing be the result of running say.
      4. Call "done" with n, total, nothing.
    To add up given n:
      1. If n is 0, return 0.
      2. Let rest be the result of running add up with n - 1.
      3. Return n + rest.
    To say:
      1. Call "a".
    """

  expect play(text) == "a; done 5 6 undefined; returned undefined"
}

test "a list is a value, so appending to one changes no other" {
  text = """
    To go:
      1. Let a be [1 + 1, "b"].
      2. Let b be a.
      3. Append null to b.
      4. Call "lists" with a, b, [].
    """

  expect play(text) == `lists [2, "b"] [2, "b", null] []; returned undefined`
  expect holds("[1, 2] contains 2 and [1, 2] does not contain 3 and [1, 2] is not [2, 1]")
  expect not holds("[] contains 1 or [1] does not contain 1 or [1] is []")
}

test "misusing a list is a mistake" {
  expect play("To go:\n1. Let a be 1.\n2. Append 2 to a.") == "step 2: 1 isn't a list"
  expect play("To go:\n1. Let a be [].\n2. {each("Append a to a", "Return [a]")}.")
    == "step 2: a list can't hold another list"
}

test "Break and Continue act on the innermost loop" {
  text = """
    To go:
      1. Let n be 0.
      2. While n is less than 3:
        1. Set n to n + 1.
        2. If n is 2, continue.
        3. For each name of ["a", "b", "c", "d"]:
          1. If name is "b", continue.
          2. Call name with n.
          3. If name is "c", break.
      3. While true, break.
    """

  expect play(text) == "a 1; c 1; a 3; c 3; returned undefined"
}

test "a loop may take its items in any order" {
  text = "To go:\n1. For each name of [\"a\", \"b\", \"c\"] in any order, call name."
  expect play(text, [0, 0]) == "a; b; c; returned undefined"
  expect play(text, [1, 1]) == "b; c; a; returned undefined"
}

test "every algorithm reads and changes the same shared variable" {
  text = """
    Shared count is -1.
    Shared log is ["start"].
    To go:
      1. Let own be 5.
      2. Run note down with "a".
      3. Set count to the result of running note down with "b".
      4. Call "done" with own, count, log.
    To note down given name:
      1. Set count to count + 1.
      2. Append name to log.
      3. Return count + 10.
    """

  expect play(text) == `done 5 11 ["start", "a", "b"]; returned undefined`
}
