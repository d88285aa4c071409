// Some editors show a line break where this program sees none. A comment or a note would run on
// past it, and swallow what looks like the next line, so a file that could hide a line that way is
// refused.
import ./sentence { SyntaxError }

// A stretch of one line that's checked. A note is known only once its step is being parsed.
pub type Stretch = whole_line | comment | note

// No line may hold a carriage return. A string may hold the others.
const line_breaks: List<Text> = ["\r"]
const remark_breaks: List<Text> = ["\u{b}", "\u{85}", "\u{2028}", "\u{2029}"]

pub fn refuse_hidden_break(stretch: Stretch, text: Str, line: Int) {
  breaks = if stretch is :whole_line { line_breaks[..] } else { remark_breaks[..] }
  if breaks.any(char => text.contains(char)) {
    fail SyntaxError { line, message: complaint(stretch) }
  }
}

fn complaint(stretch: Stretch) -> Text {
  match stretch {
    :whole_line => "this line has a carriage return inside it, so end it with LF or CR LF"
    :comment | :note => {
      problem = "this {stretch.name} holds a character that may look like a line break"
      "{problem}, so end the line with LF or CR LF"
    }
  }
}
