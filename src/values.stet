// The values that steps compute and observations record.
import json

pub type Value = undefined | null | bool(Bool) | number(Int) | string(Text) | list(List<Value>)

// How a callback or an algorithm ended.
pub type Outcome = returned(Value) | threw(Value)

// A call that an algorithm makes to the tester's script.
pub data Call { callback: Text, arguments: List<Value> }

pub const bytes_per_part = 32

// Measures roughly how much memory a value takes.
pub fn Value.part_count(self) -> Size {
  match self {
    :undefined | :null | :bool(_) | :number(_) => 1
    :string(text) => 1 + text.size / bytes_per_part
    :list(items) => 1 + items.sum(item => item.part_count())
  }
}

pub fn Call.part_count(self) -> Size {
  @callback.size / bytes_per_part + @arguments.sum(argument => argument.part_count())
}

// Each `written` gives its subject as an observation would spell it.
pub fn Value.written(self) -> Text {
  match self {
    :undefined => "undefined"
    :null => "null"
    :bool(truth) => "{truth}"
    :number(number) => "{number}"
    :string(text) => quoted(text)
    :list(items) => "[{with_commas(items)}]"
  }
}

pub fn Outcome.written(self) -> Text {
  match self {
    :returned(value) => "returned {value.written()}"
    :threw(error) => "threw {error.written()}"
  }
}

pub fn Call.written(self) -> Text {
  start = "call {quoted(@callback)}"
  if @arguments.is_empty() { start } else { "{start} with {with_commas(@arguments)}" }
}

fn with_commas(values: [Value]) -> Text { values.map(value => value.written()).join(", ") }

// JSON allows some characters that a report can't print, such as direction marks. These are escaped
// too, or different strings would look the same.
fn quoted(text: Str) -> Text {
  var escaped = ""
  for char in json.quote(text).chars {
    if char.is_unsafe_to_print() {
      for unit in "{char}".to_utf16() { escaped.add("\\u{Int(unit).hex(4)}") }
    } else {
      escaped.push_char(char)
    }
  }

  escaped
}
