// The values that steps compute and observations record.
import ./strings { String }

pub type Value = undefined | null | bool(Bool) | number(Int) | string(String) | list(List<Value>)

// How a callback or an algorithm ended.
pub type Outcome = returned(Value) | threw(Value)

// A call that an algorithm makes to the tester's script.
pub data Call { callback: String, arguments: List<Value> }

// What a tester sees besides calls: how the observed algorithm ended, or an error that queued steps
// didn't catch.
pub type Notice = ending(Outcome) | reported(Value)

pub const bytes_per_part = 32

// Measures roughly how much memory a value takes.
pub fn Value.part_count(self) -> Size {
  match self {
    :undefined | :null | :bool(_) | :number(_) => 1
    :string(string) => 1 + string.byte_count() / bytes_per_part
    :list(items) => 1 + items.sum(item => item.part_count())
  }
}

pub fn Call.part_count(self) -> Size {
  @callback.byte_count() / bytes_per_part + @arguments.sum(argument => argument.part_count())
}

// Each `written` gives its subject as an observation would spell it.
pub fn Value.written(self) -> Text {
  match self {
    :undefined => "undefined"
    :null => "null"
    :bool(truth) => "{truth}"
    :number(number) => "{number}"
    :string(string) => string.written()
    :list(items) => "[{with_commas(items)}]"
  }
}

pub fn Outcome.written(self) -> Text {
  match self {
    :returned(value) => "returned {value.written()}"
    :threw(error) => "threw {error.written()}"
  }
}

pub fn Notice.written(self) -> Text {
  match self {
    :ending(outcome) => outcome.written()
    :reported(error) => "reported {error.written()}"
  }
}

pub fn Call.written(self) -> Text {
  start = "call {@callback.written()}"
  if @arguments.is_empty() { start } else { "{start} with {with_commas(@arguments)}" }
}

fn with_commas(values: [Value]) -> Text { values.map(value => value.written()).join(", ") }
