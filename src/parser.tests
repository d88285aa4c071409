import tasks
import ./helpers { complaint }

test "an algorithm has a name, parameters and steps" {
  standard = parse("""
    To Focus a Box, given box, quietly:
      1. Note: it's "free text, here.
      2. Let answer be the result of calling "focus" with box, 1.
      3. Optionally, return answer
    """)

  algorithm = standard.algorithms[0]
  expect algorithm.name == "focus a box"
  expect algorithm.parameter_count == 2 and algorithm.variable_count == 3
  steps = standard.blocks[algorithm.body]
  expect steps[0].action is :note
  expect steps[1].action is :call(_, [_, _], some(Variable { slot: 2, .. }))
  expect steps[2].wording.value == "Optionally, return answer" and steps[2].line == 4
  expect steps[2].action is :optionally(body) and standard.blocks[body][0].action is :exit(_)
}

test "a malformed heading is refused, with its place" {
  expect complaint(parse, "") == "1:1: the text has no algorithms"
  expect complaint(parse, "To a\n1. Return.") == "1:5: expected `:`"
  expect complaint(parse, "To a given x, x:\n1. Return.") == "1:15: this name is given twice"
  expect complaint(parse, "To a given null:\n1. Return.") == "1:12: expected a variable's name"
  expect complaint(parse, "To a:\n1. Return.\nTo A:\n1. Return.")
    == "3:1: there's already an algorithm named `a`"
}

test "a malformed step is refused, with its place" {
  expect complaint(parse, "To a:\n1. Dance.")
    == "2:4: expected a step, such as `Call`, `Let`, `Return` or `Optionally`"
  expect complaint(parse, "To a:\n1. Return x.") == "2:11: no `Let` or `given` above introduces `x`"
  expect complaint(parse, "To a:\n1. Set x to 1.")
    == "2:8: no `Let` or `given` above introduces `x`"
  expect complaint(parse, "To a:\n1. Throw.") == "2:9: expected a value"
  expect complaint(parse, "To a:\n1. Return. Return.") == "2:12: expected the end of the line"
  expect complaint(parse, "To a:\n1. Return.\n  1. Return.")
    == "2:11: this step can't have substeps"
  expect complaint(parse, "To a:\n1. In any order:")
    == "2:17: expected indented substeps below this"
  expect complaint(parse, "To a:\n1. Optionally return.")
    == "2:15: expected `,` and a step, or `:` and substeps"
}

test "steps that nest too deeply are refused" {
  expect complaint(parse, "To a:\n1. {"Optionally, ".repeat(999)}return.") == "accepted"
  expect parse("To a:\n1. {"Optionally, ".repeat(1000)}return.") fails TooDeep {}
}

test "a malformed condition is refused, with its place" {
  stray = "`Otherwise` has to follow a step that starts with `If`"
  expect complaint(parse, "To a:\n1. Otherwise, return.") == "2:4: {stray}"
  expect complaint(parse, "To a:\n1. Optionally, if 1 is 1, return.\n2. Otherwise, return.")
    == "3:4: {stray}"
  expect complaint(parse, "To a:\n1. If true, return.")
    == "2:11: expected a comparison, such as `is` or `is not`"
  expect complaint(parse, "To a:\n1. If 1 is 1 and 2 is 2 or 3 is 3, return.")
    == "2:25: use parentheses to mix `and` with `or`"
  expect parse("To a:\n1. If {"(".repeat(2000)}") fails TooDeep {}
}

test "a step can only run an algorithm of the text, with the right arguments" {
  expect complaint(parse, "To a:\n1. Run b.") == "2:8: the text has no algorithm named `b`"
  expect complaint(parse, "To a:\n1. Run a with 1.") == "2:8: `a` takes 0 arguments, not 1"
}

test "Try and Catch come together" {
  expect complaint(parse, "To a:\n1. Try, return.")
    == "2:15: `Try` has to start a step, and the next step has to be a `Catch`"
  expect complaint(parse, "To a:\n1. Catch 1, return.")
    == "2:4: `Catch` has to follow a step that starts with `Try`"
  expect complaint(parse, "To a:\n1. Try, return.\n2. Catch, return.")
    == "3:9: expected an error in quotes, or `any error`"
}

test "a note doesn't make a stray clause fit, or hide its own substeps" {
  expect complaint(
    parse,
    "To a:\n1. If 1 is 1, return.\n2. Note: a\n3. Do nothing.\n4. Otherwise, return.",
  ) == "5:4: `Otherwise` has to follow a step that starts with `If`"
  expect complaint(parse, "To a:\n1. Try, return.\n2. Note: a")
    == "2:15: `Try` has to start a step, and the next step has to be a `Catch`"
  expect complaint(
    parse,
    "To a:\n1. If 1 is 1, return.\n2. Note: a\n 1. Throw 1.\n3. Otherwise, return.",
  ) == "3:11: this step can't have substeps"
  expect complaint(parse, "To a:\n1. In any order:\n 1. Note: a\n  1. Throw 1.")
    == "3:12: this step can't have substeps"
}

test "a malformed loop is refused, with its place" {
  expect complaint(parse, "To a:\n1. While true, break.\n2. Continue.")
    == "3:4: this step has to be inside a loop"
  expect complaint(parse, "To a:\n1. For each x of [], in any order:\n 1. Return.")
    == "2:20: for items in any order, leave out this comma"
}

test "queued steps can leave only their own loops" {
  (queue, leave) = (each("Queue a microtask", "Queue a task on \"b\""), each("Break", "Continue"))
  expect complaint(parse, "To a:\n1. While true:\n 1. {queue}:\n  1. {leave}.")
    == "4:6: this step has to be inside a loop of the queued steps"
  expect complaint(parse, "To a:\n1. While true:\n 1. {queue}, while true, {leave}.\n 2. {leave}.")
    == "accepted"
}

test "a shared name can't be introduced again, in any way" {
  (lines, place) = each(
    ("Shared x is 2.\nTo a:\n1. Return.", "2:8"),
    ("To a:\n1. Return.\nTo b given y, x:\n1. Return.", "4:15"),
    ("To a:\n1. Let x be 2.", "3:8"),
    ("To a:\n1. Let x be the result of calling \"b\".", "3:8"),
    ("To a:\n1. For each x of [], return.", "3:13"),
    ("To a:\n1. Try, return.\n2. Catch any error as x, return.", "4:23"),
  )

  expect complaint(parse, "Shared x is 1.\n{lines}")
    == "{place}: `x` is shared, so it can't be introduced again"
  expect complaint(parse, "shared X is 1\n{lines}") == "accepted"
}

test "a malformed Shared line is refused, with its place" {
  algorithm = "To a:\n1. Return."
  expect complaint(parse, "Shared x is 1.") == "1:1: the text has no algorithms"
  expect complaint(parse, "{algorithm}\nShared x is 1.")
    == "3:1: `Shared` goes above the first algorithm"
  expect complaint(parse, "Shared null is 1.\n{algorithm}") == "1:8: expected a variable's name"
  expect complaint(parse, "Shared x.\n{algorithm}") == "1:9: expected `is`"
  expect complaint(parse, "Shared x is 1 + 1.\n{algorithm}") == "1:15: expected the end of the line"
  expect complaint(parse, "Shared x is 1.\nShared y is [x].\n{algorithm}")
    == "2:14: expected a value"
}

// The test is stopped if this takes more than 200 bytes of memory for each byte of the text.
fn parse_in_proportion(source: Str) -> Size {
  tasks.isolated(
    limits: tasks.Limits { memory: 200 * source.size },
    () => parse(source).blocks.size,
  )
}

test "steps on one line don't each keep a copy of it" {
  expect parse_in_proportion("To a:\n1. {"Optionally, ".repeat(900)}note: {"a".repeat(200_000)}")
    == 901
}

test "memory keeps in step with the text, however steps share a line or a long number" {
  opening = each("Optionally, ", "If 1 is 1, ", "While true, ", "For each x of [], ")
  (depth, line_count, steps_per_line, note_size) =
    each((0, 1, 900, 200_000), (0, 20, 900, 0), (400, 100, 400, 0), (400, 2000, 0, 0))

  var source = "To a:\n"
  for level in 0..depth {
    source.add("{" ".repeat(level)}{Int.max_value()}. Optionally:\n")
  }

  wording = "{opening.repeat(steps_per_line)}note: {"a".repeat(note_size)}"
  for number in 0..line_count { source.add("{" ".repeat(depth)}{number}. {wording}\n") }
  expect parse_in_proportion(source) == 1 + depth + line_count * steps_per_line
}

test "algorithms don't each keep a copy of the shared names" {
  shared_lines = List.filled_by(2000, n => "Shared v{n} is 0.\n").join("")
  algorithms = List.filled_by(2000, n => "To a{n}:\n1. Return v{n}.\n").join("")
  expect parse_in_proportion(shared_lines + algorithms) == 2000
}

test "a ? isn't a value in the text" {
  text = each(
    "Shared x is ?.\nTo a:\n1. Return.",
    "Shared x is [1, ?].\nTo a:\n1. Return.",
    "To a:\n1. Return ?.",
    "To a:\n1. Call ?.",
    "To a:\n1. Call \"b\" with [?].",
    "To a given x:\n1. If x is ?, return.",
    "To a:\n1. Try, return.\n2. Catch ?, return.",
  )

  expect complaint(parse, text).contains("`?` can't be used in the text")
  expect complaint(parse, text.replace("?", `"?"`)) == "accepted"
}
