// A string is its UTF-16 code units, however they're spelled and wherever it stands.
import random { Rng }
import server/scenarios { run_command, write_file }
import ./helpers { report_of, trial_of }
import ./main { printed, refused, with_text }
import ./observation
import ./search { decide }

// The ends of both ranges of halves, their neighbors, and what a half might be turned into.
const alphabet: List<u16> = [
  0x75, 0x5c, 0xd7ff, 0xd800, 0xd83d, 0xdbff, 0xdc00, 0xde00, 0xdfff, 0xe000, 0xfffd,
]

fn draw_units(edit rng: Rng) -> List<u16> {
  List.filled_by(rng.below(5), _ => alphabet[rng.below(alphabet.size)])
}

// Splits code units into pairs and single units.
fn pieces(units: [u16]) -> List<List<u16>> {
  if units.is_empty() { return [] }
  size = if units is [0xd800..=0xdbff, 0xdc00..=0xdfff, ..] { 2 } else { 1 }
  [copy units[..size]] + pieces(units[size..])
}

fn escaped(piece: [u16]) -> Text { piece.map(unit => "\\u{Int(unit).hex(4)}").join("") }

// As JSON.stringify writes it.
fn stringified(piece: [u16]) -> Text {
  match piece {
    [0xd800..=0xdfff] => escaped(piece)
    [0x5c] => `\\`
    else => Text.from_utf16(piece)
  }
}

fn draw_spelling(edit rng: Rng, units: [u16]) -> Text {
  spelled = pieces(units).map(piece => match rng.below(3) {
    0 => stringified(piece)
    1 => escaped(piece)
    else => escaped(piece).upper_ascii().replace("U", "u")
  })

  "\"{spelled.join("")}\""
}

test "two strings are equal just when their code units are" {
  // Each pair is permitted just if <a> equals <b>.
  (steps, observed) = each(
    ("Return <a>.", "run go with 0; returned <b>"),
    ("Throw [<a>].", "run go with 0; threw [<b>]"),
    ("Call <a>.", "run go with 0; call <b>; returned"),
    ("Call x.", "run go with <a>; call <b>; returned"),
    ("Call \"f\" with <a>.", "run go with 0; call \"f\" with <b>; returned"),
    ("If <a> is not <b>, throw 1.", "run go with 0; returned"),
    ("If x contains <a>, return 1.", "run go with [<b>]; returned 1"),
    ("Try, call \"f\".\n2. Catch <a>, return.", "run go with 0; call \"f\" threw <b>; returned"),
  )

  var rng = random.new(1)
  for _ in 0..1000 {
    a = draw_units(edit rng)
    var b = copy a
    match rng.below(4) {
      0 => b = draw_units(edit rng)
      1 if not b.is_empty() => b[rng.below(a.size)] = alphabet[rng.below(alphabet.size)]
      2 => b.reverse()
      else => {}
    }

    (first, second) = (draw_spelling(edit rng, a), draw_spelling(edit rng, b))
    trial = trial_of(
      "To go given x:\n1. {steps.replace("<a>", first).replace("<b>", second)}",
      observed.replace("<a>", first).replace("<b>", second),
    )

    verdict = decide(trial, 1000)
    expect if a == b { verdict is :permitted(_) } else { verdict is :not_permitted(_, _) }
  }
}

fn check_written(edit rng: Rng, units: [u16]) {
  spelling = draw_spelling(edit rng, units)
  call =
    observation.parse("run go\ncall {spelling} with {spelling}\nreturned").observation.events[0]
  expected = "\"{pieces(units).map(piece => stringified(piece)).join("")}\""
  expect call.written() == "call {expected} with {expected}"
}

test "a half is written as its escape, in lower case, and a pair as its character" {
  var rng = random.new(1)
  for half in 0xd800..=0xdfff { check_written(edit rng, [u16(half)]) }
  for _ in 0..5000 {
    units = draw_units(edit rng)
    check_written(edit rng, units)
  }
}

test "an escape that's cut short is still refused, even after a half" {
  string =
    each(`"\ud83"`, `"\ud83d\ude0"`, `"\ud83d\u"`, `"\u+d83"`, `"\Ud83d"`, `"\ud83d\`, `"\ud8é"`)
  expect observation.parse("run go\nreturned {string}") fails
}

// The first and last of each run of characters that README.md says are escaped for being invisible.
const invisible: List<(Int, Int)> = [
  (0xa0, 0xa0),
  (0xad, 0xad),
  (0x2000, 0x200d),
  (0x202f, 0x202f),
  (0x205f, 0x2064),
  (0x3000, 0x3000),
  (0xfe00, 0xfe0f),
  (0xfeff, 0xfeff),
]

test "of the characters that are safe to print, just the invisible ones are written as escapes" {
  for code in 0..0x110000 {
    char = Char.of(u32(code)) else continue
    if char.is_unsafe_to_print() { continue }
    is_invisible = invisible.any(((first, last)) => first <= code <= last)
    expect String("{char}").written()
      == if is_invisible { "\"\\u{code.hex(4)}\"" } else { json.quote("{char}") }
  }
}

test "no part of a report prints a value's invisible characters as they are" {
  // Each of these shows s in one place.
  (steps, lines) = each(
    ("Call s.", "returned"),
    ("Return [s].", "returned"),
    ("Return.", "call S; returned"),
    ("Return.", "reported S; returned"),
    ("Throw s.", "threw ?"),
    (`Call "a".`, `call "a" threw S; threw 1`),
    ("For each x of [s, 1] in any order, return.", "returned"),
    ("Queue a task on s, return.\n2. Queue a task on \"\u{10000}\", return.", "returned"),
    ("Return s + 1.", "returned"),
  )

  for (first, last) in invisible {
    for code in first..=last {
      char = Char.of(u32(code)) else panic("it's a character")
      observed = "run go with S; {lines}".replace("S", "\"{char}\"")
      report = report_of("To go given s:\n1. {steps}", observed, budget: 100, is_trace: true)
      expect report.contains("\"\\u{code.hex(4)}\"") and not report.contains("{char}")
    }
  }
}

const convert = """
  To convert given s:
    1. Call "before" with s.
    2. If s is "\\uD83D", return "\\ufffd".
    3. Return s.
  """

test "both files may have half of a surrogate pair, in either case" with scenarios {
  with_text(convert, () => {
    seen = [`run convert with "\ud83d"`, `call "before" with "\uD83d"`, `returned "\ufffd"`]
    expect run_command("text -", input: seen.join("\n")) == printed(0, """
      Permitted: a run of the text reproduces the observation exactly.

      It made no choices.
      """)
  })
}

test "a report shows the difference between two halves" with scenarios {
  with_text(convert, () => {
    seen = [`run convert with "\ud83d\ude00\uDC00"`, `call "before" with "😀\udc01"`, "returned"]
    expect run_command("text -", input: seen.join("\n")) == printed(1, """
      Not permitted: no run of the text gets past line 2 of the observation.
        observed: call "before" with "😀\\udc01"
        expected: call "before" with "😀\\udc00"

      The furthest attempt reproduced 0 of 1 callback, and reached
        step 1 of "convert": Call "before" with s.

      It made no choices.
      """)
  })
}

test "a half that isn't escaped is refused, since it isn't UTF-8" with scenarios {
  half: List<u8> = [0xed, 0xa0, 0xbd]
  with_text(convert, () => {
    write_file("bad", concat(["To go:\n1. Return \"", half, "\"."]))
    expect run_command("bad -", input: "run go\nreturned") == refused("bad: it isn't UTF-8 text")
    expect run_command("text -", input: concat(["run convert with \"", half, "\"\nreturned"]))
      == refused("-: it isn't UTF-8")
  })
}

test "a report shows the difference between characters that aren't safe to print" with scenarios {
  with_text("To go:\n1. Return \"\\u200e\".", () => {
    report = run_command("text -", input: "run go\nreturned \"\\u200f\"").stdout
    expect report.lines()[1..3]
      == [`  observed: returned "\u200f"`, `  expected: returned "\u200e"`]
  })
}

test "a refusal shows the difference that an invisible character makes" with scenarios {
  with_text("To show the time:\n  1. Call \"show\" with \"9:41 AM\", \"ok\".\n", () => {
    seen = "run show the time\ncall \"show\" with \"9:41\u{202f}AM\", \"\\uFEFFok\"\nreturned\n"
    expect run_command("text -", input: seen) == printed(1, """
      Not permitted: no run of the text gets past line 2 of the observation.
        observed: call "show" with "9:41\\u202fAM", "\\ufeffok"
        expected: call "show" with "9:41 AM", "ok"

      The furthest attempt reproduced 0 of 1 callback, and reached
        step 1 of "show the time": Call "show" with "9:41 AM", "ok".

      It made no choices.
      """)
  })
}

test "a trace escapes invisible characters in values and names, and not in a step" with scenarios {
  step = "For each x of xs in any order, call x with \"é😀\u{a0}\"."
  seen = """
    run go with ["a\u{ad}", "b\\u200b"]
    call "b\u{200b}" with ?
    call "a\\u00ad" with "é😀\\u00a0"
    returned
    """

  with_text("To go given xs:\n  1. {step}\n", () => {
    expect run_command("text - --trace", input: seen) == printed(0, """
      Permitted: a run of the text reproduces the observation exactly.

      Its steps:
        step 1 of "go": {step}
          choice: went next to "b\\u200b" in step 1 of "go": {step}
          line 2: call "b\\u200b" with "é😀\\u00a0" returned undefined
          line 3: call "a\\u00ad" with "é😀\\u00a0" returned undefined
      """)
  })
}

test "a report's strings read back as they were, whatever characters they have" with scenarios {
  characters = List.filled_by(0x110000, code => Char.of(u32(code))).filter_map(char => char)
  with_text("To go given x:\n1. Return [x].", () => {
    for chunk in characters.chunks(100_000) {
      string = chunk.map(char => "{char}").join("")
      quoted = json.quote(string)
      report = run_command("text -", input: "run go with {quoted}\ncall {quoted}\nreturned").stdout
      printed_lines = report.lines()[1..3].map(line => line.cut_text(": ").1 else "")
      read_back = observation.parse("run go\n{printed_lines.join("\n")}").observation
      expect read_back.events[0] is :call(call, _) and call.callback == :string(String(string))
      expect read_back.events[1] == :notice(:ending(:returned(:list([:string(String(string))]))))
    }
  })
}
