// A string is its UTF-16 code units, however they're spelled and wherever it stands.
import random { Rng }
import ./helpers { report_of, trial_of }
import ./observation
import ./search { decide }

// The ends of both ranges of halves, their neighbors, and what a half might be turned into.
const alphabet: List<u16> = [
  0x75, 0x5c, 0xd7ff, 0xd800, 0xd83d, 0xdbff, 0xdc00, 0xde00, 0xdfff, 0xe000, 0xfffd,
]

fn draw_units(edit rng: Rng) -> List<u16> {
  List.filled_by(rng.below(5), _ => alphabet[rng.below(alphabet.size)])
}

// Splits code units into pairs and single units.
fn pieces(units: [u16]) -> List<List<u16>> {
  if units.is_empty() { return [] }
  size = if units is [0xd800..=0xdbff, 0xdc00..=0xdfff, ..] { 2 } else { 1 }
  [copy units[..size]] + pieces(units[size..])
}

fn escaped(piece: [u16]) -> Text { piece.map(unit => "\\u{Int(unit).hex(4)}").join("") }

// As JSON.stringify writes it.
fn stringified(piece: [u16]) -> Text {
  match piece {
    [0xd800..=0xdfff] => escaped(piece)
    [0x5c] => `\\`
    else => Text.from_utf16(piece)
  }
}

fn draw_spelling(edit rng: Rng, units: [u16]) -> Text {
  spelled = pieces(units).map(piece => match rng.below(3) {
    0 => stringified(piece)
    1 => escaped(piece)
    else => escaped(piece).upper_ascii().replace("U", "u")
  })

  "\"{spelled.join("")}\""
}

test "two strings are equal just when their code units are" {
  // Each pair is permitted just if <a> equals <b>.
  (steps, observed) = each(
    ("Return <a>.", "run go with 0; returned <b>"),
    ("Throw [<a>].", "run go with 0; threw [<b>]"),
    ("Call <a>.", "run go with 0; call <b>; returned"),
    ("Call x.", "run go with <a>; call <b>; returned"),
    ("Call \"f\" with <a>.", "run go with 0; call \"f\" with <b>; returned"),
    ("If <a> is not <b>, throw 1.", "run go with 0; returned"),
    ("If x contains <a>, return 1.", "run go with [<b>]; returned 1"),
    ("Try, call \"f\".\n2. Catch <a>, return.", "run go with 0; call \"f\" threw <b>; returned"),
  )

  var rng = random.new(1)
  for _ in 0..1000 {
    a = draw_units(edit rng)
    var b = copy a
    match rng.below(4) {
      0 => b = draw_units(edit rng)
      1 if not b.is_empty() => b[rng.below(a.size)] = alphabet[rng.below(alphabet.size)]
      2 => b.reverse()
      else => {}
    }

    (first, second) = (draw_spelling(edit rng, a), draw_spelling(edit rng, b))
    trial = trial_of(
      "To go given x:\n1. {steps.replace("<a>", first).replace("<b>", second)}",
      observed.replace("<a>", first).replace("<b>", second),
    )

    verdict = decide(trial, 1000)
    expect if a == b { verdict is :permitted(_) } else { verdict is :not_permitted(_, _) }
  }
}

fn check_written(edit rng: Rng, units: [u16]) {
  spelling = draw_spelling(edit rng, units)
  call =
    observation.parse("run go\ncall {spelling} with {spelling}\nreturned").observation.events[0]
  expected = "\"{pieces(units).map(piece => stringified(piece)).join("")}\""
  expect call.written() == "call {expected} with {expected}"
}

test "a half is written as its escape, in lower case, and a pair as its character" {
  var rng = random.new(1)
  for half in 0xd800..=0xdfff { check_written(edit rng, [u16(half)]) }
  for _ in 0..5000 {
    units = draw_units(edit rng)
    check_written(edit rng, units)
  }
}

test "an escape that's cut short is still refused, even after a half" {
  string =
    each(`"\ud83"`, `"\ud83d\ude0"`, `"\ud83d\u"`, `"\u+d83"`, `"\Ud83d"`, `"\ud83d\`, `"\ud8é"`)
  expect observation.parse("run go\nreturned {string}") fails
}

// The first and last of each run of characters that README.md says are escaped for being invisible.
const invisible: List<(Int, Int)> = [
  (0xa0, 0xa0),
  (0xad, 0xad),
  (0x2000, 0x200d),
  (0x202f, 0x202f),
  (0x205f, 0x2064),
  (0x3000, 0x3000),
  (0xfe00, 0xfe0f),
  (0xfeff, 0xfeff),
]

test "of the characters that are safe to print, just the invisible ones are written as escapes" {
  for code in 0..0x110000 {
    char = Char.of(u32(code)) else continue
    if char.is_unsafe_to_print() { continue }
    is_invisible = invisible.any(((first, last)) => first <= code <= last)
    expect String("{char}").written()
      == if is_invisible { "\"\\u{code.hex(4)}\"" } else { json.quote("{char}") }
  }
}

test "no part of a report prints a value's invisible characters as they are" {
  // Each of these shows s in one place.
  (steps, lines) = each(
    ("Call s.", "returned"),
    ("Return [s].", "returned"),
    ("Return.", "call S; returned"),
    ("Return.", "reported S; returned"),
    ("Throw s.", "threw ?"),
    (`Call "a".`, `call "a" threw S; threw 1`),
    ("For each x of [s, 1] in any order, return.", "returned"),
    ("Queue a task on s, return.\n2. Queue a task on \"\u{10000}\", return.", "returned"),
    ("Return s + 1.", "returned"),
  )

  for (first, last) in invisible {
    for code in first..=last {
      char = Char.of(u32(code)) else panic("it's a character")
      observed = "run go with S; {lines}".replace("S", "\"{char}\"")
      report = report_of("To go given s:\n1. {steps}", observed, budget: 100, is_trace: true)
      expect report.contains("\"\\u{code.hex(4)}\"") and not report.contains("{char}")
    }
  }
}
