// However a file's lines are laid out, none may be lost or moved to another algorithm unnoticed.
import random { Rng }
import ./observation
import ./parser
import ./samples { draw_sample }

// Returns the algorithm and the number of each step, or none if the text is refused.
fn steps_in(source: Str) -> Set<Text>? {
  standard = parser.parse(source) catch _ { return none }
  Set.of(standard.blocks.flat_map(steps => {
    steps.map(step => "{standard.algorithms[step.algorithm].name} {step.number}")
  }))
}

// Prose that could end a step, and that looks like some other part of a text.
const lookalikes: List<Text> = [
  "to do the following:",
  "To continue, given x, log:",
  "to x.",
  "otherwise, return.",
  "# of items:",
  "20. Return.",
]

test "a step that wraps is refused, or leaves the other steps where they were" {
  var rng = random.new(1)
  for _ in 0..2000 {
    source = draw_sample(rng.next()).source
    steps = steps_in(source) else panic("a sample parses")

    // A heading's steps aren't indented in a sample, and may or may not be here.
    margin = " ".repeat(rng.below(3))
    var lines = source.lines().map(line => {
      if line.starts_with("To") { copy line } else { margin + line }
    })

    at = rng.below(lines.size)
    indent = lines[at].size - lines[at].trim_start().size + rng.below(4)
    if indent == 0 { continue }  // This would really be a heading.
    lines.insert(at + 1, " ".repeat(indent) + lookalikes[rng.below(lookalikes.size)])
    expect steps_in(lines.join("\n"))?.has_all(steps) else true
  }
}

const line_ends: List<Text> = ["\r\n", "\r", "\r\r\n", "\n\r", "\r# remark\n", "\n# remark\r"]

// Gives one line another ending, and perhaps a comment.
fn with_odd_ending(edit rng: Rng, source: Str) -> Text {
  lines = source.lines()
  at = rng.below(lines.size) + 1
  comment = if rng.chance(0.5) { " # remark" } else { "" }
  lines[..at].join("\n") + comment + line_ends[rng.below(line_ends.size)] + lines[at..].join("\n")
}

test "whatever ends a line, the file is refused or has all its lines" {
  seen = "run go\ncall \"a\"\ncall \"b\" with 1\ncall \"c\" threw 2\nreturned"
  var rng = random.new(1), accepted = 0
  for _ in 0..1000 {
    source = draw_sample(rng.next()).source
    if steps_in(with_odd_ending(edit rng, source)) is some(steps) {
      expect steps == steps_in(source)
      accepted += 1
    }

    file = observation.parse(with_odd_ending(edit rng, seen)) catch _ { continue }
    expect file.observation == observation.parse(seen).observation
  }

  expect accepted > 300
}
