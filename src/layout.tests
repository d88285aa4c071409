// However a file's lines are laid out, none may be lost or moved to another algorithm unnoticed.
import random { Rng }
import server/scenarios { run_command }
import ./main { printed, refused, with_text }
import ./model_samples { draw_sample }
import ./observation
import ./parser
import ./sentence { SyntaxError }

// Returns the algorithm and the number of each step, or none if the text is refused.
fn steps_in(source: Str) -> Set<Text>? {
  standard = parser.parse(source) catch _ { return none }
  Set.of(standard.blocks.flat_map(steps => {
    steps.map(step => "{standard.algorithms[step.algorithm].name} {step.number}")
  }))
}

// Prose that could end a step, and that looks like some other part of a text.
const lookalikes: List<Text> = [
  "to do the following:",
  "To continue, given x, log:",
  "to x.",
  "otherwise, return.",
  "# of items:",
  "20. Return.",
]

test "a step that wraps is refused, or leaves the other steps where they were" {
  var rng = random.new(1)
  for _ in 0..2000 {
    source = draw_sample(rng.next()).source
    steps = steps_in(source) else panic("a sample parses")

    // A heading's steps aren't indented in a sample, and may or may not be here.
    margin = " ".repeat(rng.below(3))
    var lines = source.lines().map(line => {
      if line.starts_with("To") { copy line } else { margin + line }
    })

    at = rng.below(lines.size)
    indent = lines[at].size - lines[at].trim_start().size + rng.below(4)
    if indent == 0 { continue }  // This would really be a heading.
    lines.insert(at + 1, " ".repeat(indent) + lookalikes[rng.below(lookalikes.size)])
    expect steps_in(lines.join("\n"))?.has_all(steps) else true
  }
}

const line_ends: List<Text> = ["\r\n", "\r", "\r\r\n", "\n\r", "\r# remark\n", "\n# remark\r"]

// Some editors show each of these as a line break.
const other_breaks: List<Text> = ["\u{2028}", "\u{2029}", "\u{85}", "\u{b}"]

// Gives one line another ending, and perhaps a comment.
fn with_odd_ending(edit rng: Rng, source: Str) -> Text {
  lines = source.lines()
  at = rng.below(lines.size) + 1
  comment = if rng.chance(0.5) { " # remark" } else { "" }
  ends = if rng.chance(0.7) { line_ends } else { other_breaks }
  lines[..at].join("\n") + comment + ends[rng.below(ends.size)] + lines[at..].join("\n")
}

test "whatever ends a line, the file is refused or has all its lines" {
  seen = "run go\ncall \"a\"\ncall \"b\" with 1\ncall \"c\" threw 2\nreturned"
  var rng = random.new(1), accepted = 0
  for _ in 0..1500 {
    source = draw_sample(rng.next()).source
    if steps_in(with_odd_ending(edit rng, source)) is some(steps) {
      expect steps == steps_in(source)
      accepted += 1
    }

    file = observation.parse(with_odd_ending(edit rng, seen)) catch _ { continue }
    expect file.observation == observation.parse(seen).observation
  }

  expect accepted > 300
}

// Returns the line for which a text or an observation is refused. `;` ends a line.
fn refused_line(file: Str, is_log: Bool) -> Int? {
  source = file.replace(";", "\n")
  {
    if is_log { _ = observation.parse(source) } else { _ = parser.parse(source) }
  } catch SyntaxError(e) {
    return e.line
  }

  none
}

// Each has `@` where a remark may go. They have every place for a note, even those that the parser
// passes over, and strings that could be taken for the start of a comment or hide one.
const remarked_texts: List<Text> = [
  "#@;To go:;1. Return.",
  "Shared x is \"a\". #@;To go:;1. Return.",
  "To go: #@;1. Return.",
  "To go:;  #@;1. Return.",
  "To go:;1. Run go #@",
  "To go:;1. Optionally: #@; 1. Return.",
  `To go:;1. Call "#" with "\"", "\\". #@`,
  "To go:;1. Note:@",
  "To go:;1. NOTE : it's \"a # b@",
  "To go:;1. Optionally, note:@",
  "To go:;1. If 1 is 1, return.;2. Otherwise, note:@",
  "To go:;1. If 1 is 1, return.;2. Note:@;3. Note: b;4. Otherwise, return.",
  "To go:;1. Try, return.;2. Note: a;3. Note:@;4. Catch 1, return.",
  "To go:;1. Do one of:; 1. Note:@; 2. Return.",
  "To go:;1. In any order:; 1. Note:@",
]

const remarked_logs: List<Text> = [
  "#@;run go;returned",
  "run go #@;returned",
  `run go;call "#" with "\"", "\\" #@;returned`,
  "run go;returned#@",
  "run go;returned;\t#@",
]

test "a remark is refused, with its line, just if an editor may show a break in it" {
  remark = each("@", " a@b", ` "a@b" `, ` "a@b`, ` a\@`, " a # b@ ", ` "#" "@"`)
  for file in remarked_texts + remarked_logs {
    is_log = remarked_logs.has(file)
    line = file.cut('@').0.count(";") + 1
    for char in other_breaks + ["", "\t", "\u{a0}", "\u{2027}", "\u{202a}", "\u{c5}"] {
      source = file.replace("@", remark.replace("@", char))
      expect refused_line(source, is_log) == if other_breaks.has(char) { line } else { none }
    }
  }
}

test "a string value may hold any of those, whatever stands around it" {
  char = each(other_breaks)
  string = each(`"@"`, `"#@"`, `"\"#@"`, `"note: @"`).replace("@", char)
  text = "Shared s is {string}.;To go given note:;1. If {string} is note, note: \"a"
  seen = "run go with \"\\\\\", {string} # a;threw [{string}]"
  expect refused_line(text, is_log: false) is none and refused_line(seen, is_log: true) is none
}

const hidden_break =
  "holds a character that may look like a line break, so end the line with LF or CR LF"

test "a comment that could swallow a logged call is refused" with scenarios {
  with_text("To go:\n  1. Call \"a\".\n", () => {
    expect run_command("text -", input: "run go\ncall \"a\" # first\u{2028}call \"b\"\nreturned\n")
      == refused("-:2:1: this comment {hidden_break}")
  })
}

test "a note that could swallow a step is refused" with scenarios {
  with_text("To go:\n  1. Call \"a\".\n  2. Note: see \"below\u{2029}  3. Call \"b\".\n", () => {
    expect run_command("text -", input: "run go\ncall \"a\"\nreturned\n")
      == refused("text:3:1: this note {hidden_break}")
  })
}

test "a string may hold what a comment can't" with scenarios {
  with_text("To go:\n  1. Call \"a\" with \"#x\u{2028}y\". # A string may hold one.\n", () => {
    seen = "run go\ncall \"a\" with \"#x\u{2028}y\" # So may this.\nreturned\n"
    expect run_command("text -", input: seen) == printed(0, """
      Permitted: a run of the text reproduces the observation exactly.

      It made no choices.
      """)
  })
}

test "a comment or a note may hold a form feed" with scenarios {
  text = """
    To go:
      1. Note: one page\u{c}and the next.
      2. Call "a".
    """

  seen = """
    run go
    call "a" # one page\u{c}and the next
    returned
    """

  with_text(text, () => {
    expect run_command("text -", input: seen) == printed(0, """
      Permitted: a run of the text reproduces the observation exactly.

      It made no choices.
      """)
  })
}
