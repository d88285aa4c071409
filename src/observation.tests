import ./helpers { complaint }
import ./strings { String }

fn in_full(event: Event) -> Text {
  if event is :call(call, reply) { "{call.written()} {reply.written()}" } else { event.written() }
}

test "an observation has a start, events and an ending" {
  file = parse("""
    # Seen in a nightly build.
    run Click a  Box with "#id", -3

    call "click" with [1, null], true returned false  # canceled
    call "input"
    call "change" threw "TypeError"
    returned
    """)

  observation = file.observation
  expect observation.start
    == Start { algorithm: "click a box", arguments: [:string(String("#id")), :number(-3)] }
  expect observation.events.map(event => in_full(event)) == [
    `call "click" with [1, null], true returned false`,
    `call "input" returned undefined`,
    `call "change" threw "TypeError"`,
    "returned undefined",
  ]
  expect file.start_line == 2 and file.lines == [4, 5, 6, 7]
}

test "calls and reported errors may come before or after the ending" {
  lines: List<Text> = [
    "reported 1",
    `call "a" threw 2`,
    "threw 3",
    `call "b" returned 4`,
    "reported [5]",
  ]
  expect parse("run a\n{lines.join("\n")}").observation.events.map(event => in_full(event)) == lines
}

test "a written value reads back the same" (text: Text, number: Int, truth: Bool) {
  ending =
    Outcome.threw(:list([:string(String(text)), :number(number), :bool(truth), :null, :undefined]))
  expect parse("run a\n{ending.written()}").observation.events == [:notice(:ending(ending))]
}

test "strings have JSON's escapes" {
  expect parse("run a\r\nthrew " + `"\"\\\/\b\f\n\r\t\u00e9\ud83d\ude00"`).observation.events
    == [:notice(:ending(:threw(:string(String("\"\\/\u{8}\u{c}\n\r\té😀")))))]
}

test "a malformed observation is refused, with its place" {
  expect complaint(parse, "# nothing") == "1:1: the observation is empty"
  expect complaint(parse, "returned") == "1:1: expected `run`"
  expect complaint(parse, "run with 1") == "1:5: expected the name of an algorithm"
  expect complaint(parse, "run a\ncall \"x\"") == "2:9: expected an ending, `returned` or `threw`"
  expect complaint(parse, "run a\nreported 1") == "2:11: expected an ending, `returned` or `threw`"
  expect complaint(parse, "run a\nreturned\nreturned") == "3:1: the algorithm has already ended"
  expect complaint(parse, "run a\nthrew 1\ncall \"x\"\nreturned")
    == "4:1: the algorithm has already ended"
  expect complaint(parse, "run a\nreturned\nreported") == "3:9: expected a value"
  expect complaint(parse, "run a\nfire \"x\"")
    == "2:1: expected `call`, `reported`, `returned` or `threw`"
  expect complaint(parse, "run a\ncall 1") == "2:6: expected the callback's name, in quotes"
  expect complaint(parse, "run a\ncall \"x") == "2:6: this string is never closed"
  expect complaint(parse, "run a\ncall \"\\q\"") == "2:7: this isn't a valid escape"
  expect complaint(parse, "run a\nthrew") == "2:6: expected a value"
  expect complaint(parse, "run a\nthrew 1 2") == "2:9: expected the end of the line"
  expect complaint(parse, "run a\nthrew [1") == "2:9: expected `,` or `]`"
  expect complaint(parse, "run a\nthrew [[]]") == "2:8: a list can't hold another list"
  expect complaint(parse, "run a\nthrew 1.5")
    == "2:7: numbers are whole, so write a fraction as a string"
  expect complaint(parse, "run a\nthrew 9223372036854775808")
    == "2:7: this number doesn't fit in 64 bits"
}

test "a line that follows a lone carriage return isn't lost in a comment" {
  expect complaint(parse, "run a\ncall \"x\" # first\rcall \"y\"\nreturned")
    == "2:1: this line has a carriage return inside it, so end it with LF or CR LF"
  expect complaint(parse, "run a\r\r\nreturned\r") == "accepted"
}

test "negative zero doesn't pass for zero" {
  expect complaint(parse, "run a\nreturned -0")
    == "2:10: numbers have no negative zero, so write it as a string"
}

test "a number is refused, or read as the very number that a browser would read" {
  var spellings: List<Text> = [""], accepted = 0
  for _ in 0..5 {
    spellings = spellings.flat_map(start => "-+01.e".char_list().map(next => "{start}{next}"))
    for spelling in spellings {
      file = parse("run a\nreturned {spelling}") catch _ { continue }
      expect file.observation.events is [:notice(:ending(:returned(:number(number))))]
        and spelling.to_float()?.bits() == F64(number).bits()
      accepted += 1
    }
  }

  expect accepted > 80
}

test "a ? is written back as it was" {
  line = each(`call "a" with ?, [?, "?", 1], "?" returned 1`, "reported ?", "reported [?]")
  expect parse("run a\n{line}\nthrew ?").observation.events.map(event => in_full(event))
    == [line, "threw ?"]
}

test "a ? is only for one whole value, after the run line" {
  misplaced = "`?` can't be used in the text, in the `run` line or as a callback's name"
  expect complaint(parse, "run a with 1, [?]\nreturned") == "1:16: {misplaced}"
  expect complaint(parse, "run a\ncall ?\nreturned") == "2:6: {misplaced}"
  expect complaint(parse, "run ?\nreturned") == "1:5: expected the name of an algorithm"
  expect complaint(parse, "run a\n?") == "2:1: expected `call`, `reported`, `returned` or `threw`"
  expect complaint(parse, "run a\ncall \"x\" ?") == "2:10: expected the end of the line"
  expect complaint(parse, "run a\nreturned ??") == "2:11: expected the end of the line"
  expect complaint(parse, "run a\nreturned -?") == "2:10: expected a value"
  expect complaint(parse, "run a\nreturned [[?]]") == "2:11: a list can't hold another list"
}
