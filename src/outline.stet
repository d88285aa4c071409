// Finds the shape of a text: its headings, and the numbered steps that nest below each. What the
// steps say is left to the parser.
import ./sentence { Sentence, sentences }

// `shared_lines` has the lines that introduce shared variables.
pub data Outline { shared_lines: List<Sentence>, sections: List<Section> }

pub data Section { heading: Sentence, items: List<Item> }

// `number` is the step's whole number, such as "3.1", and `sentence` starts after it.
pub data Item { number: Text, sentence: Sentence, children: List<Item> }

// Far more than any standard needs, and little enough that parsing can't overflow the stack.
pub const max_nesting = 1000

pub fn parse(source: Str) -> Outline {
  var unread = sentences(source).reversed()
  var shared_lines = List<Sentence>(), sections = List<Section>()
  while unread.pop() is some(heading) {
    if heading.starts_with("shared") {
      if not sections.is_empty() {
        fail heading.error("`Shared` goes above the first algorithm")
      }

      shared_lines.push(heading)
      continue
    }

    if not heading.starts_with("to") {
      fail heading.error("expected a numbered step, below a heading such as `To focus a box:`")
    }

    // A step may wrap onto a line such as "to do the following:", which mustn't take the later
    // steps.
    if sections.last() is some(above) and not above.heading.indent().starts_with(heading.indent()) {
      fail heading.error("keep a step on one line, and don't indent a heading")
    }

    indent = next_step_indent(unread) else fail heading.error("expected numbered steps below this")
    sections.push(Section { heading, items: parse_items(edit unread, indent, "") })
    if unread.last() is some(stray) and is_step(stray) {
      fail stray.error("this step doesn't line up with any above it")
    }
  }

  Outline { shared_lines, sections }
}

// `unread` has the next line last. Numbers may skip, so that a tester can leave out steps and still
// cite the standard's own numbers.
fn parse_items(edit unread: List<Sentence>, indent: Str, prefix: Str) -> List<Item> {
  from unread
  max_depth max_nesting

  var items = List<Item>(), previous = -1
  while next_step_indent(unread) == indent and unread.pop() is some(start) {
    var sentence = copy start
    number = sentence.number() else panic("a step starts with a digit")
    if number <= previous {
      fail start.error("step {number} can't follow step {previous}")
    }

    previous = number
    sentence.need(".")
    if is_step(sentence) {
      fail start.error("indent a substep, and give only its own number")
    }

    var children = List<Item>()
    if next_step_indent(unread) is some(inner) and inner != indent and inner.starts_with(indent) {
      children = parse_items(edit unread, inner, "{prefix}{number}.")
    }

    items.push(Item { number: "{prefix}{number}", sentence, children })
  }

  items
}

fn is_step(sentence: Sentence) -> Bool { sentence.rest().bytes is ['0'..='9', ..] }

// Returns none if the next line isn't a step.
fn next_step_indent(unread: [Sentence]) -> Text? {
  next = try unread.last()
  if is_step(next) { next.indent() } else { none }
}
