// The values that steps compute and observations record.
import ./strings { String }

pub type Value =
  | undefined
  | null
  | bool(Bool)
  | number(Int)
  | string(String)
  | list(List<Value>)
  | unknown(Frozen<Unknown>)

// Names a `?` in a callback's reply, by its line in the observation. `item` counts from 1 in a
// list, and is otherwise 0.
//
// A `?` elsewhere on that line, such as an argument, gets the same hole. That's safe because only a
// reply's `?` ever enters a run. The others just match whatever they're compared with, and if a
// list of them shows what a reply was, `marking` first turns them into that reply's own items.
pub data Hole { line: Int, item: Size = 0 }

pub Hole is Ordered

// The value of a `?`. It reaches the text's steps only as a callback's reply. If it's a number, a
// sum may have made it `offset + scale * hole`, where `scale` is 1 or -1.
pub data Unknown { hole: Hole, scale: Int = 1, offset: Int = 0 }

Unknown is Ordered

// How a callback or an algorithm ended.
pub type Outcome = returned(Value) | threw(Value)

// A call that an algorithm makes to the tester's script. `callback` is a string, or a `?` for one.
pub data Call { callback: Value, arguments: List<Value> }

// What a tester sees besides calls: how the observed algorithm ended, or an error that queued steps
// didn't catch.
pub type Notice = ending(Outcome) | reported(Value)

pub const bytes_per_part = 32

// Returns the value, once it's known what the hole holds.
pub fn Unknown.given(self, held: Value) -> Value {
  :number(number) = held else return held
  :number(Int(i128(@scale) * number + @offset))
}

pub fn Hole.value(self) -> Value { :unknown(Frozen.of(Unknown { hole: self })) }

// Returns an item of the list that the hole stands for.
pub fn Hole.item_at(self, index: Size) -> Value { Hole { line: @line, item: index + 1 }.value() }

// Returns a value, or a list's items, with each `?` as the one in this place.
pub fn Hole.marking(self, value: Value) -> Value {
  match value {
    :unknown(_) => @value()
    :list(items) => :list(List.filled_by(items.size, at => {
      if items[at] is :unknown(_) { @item_at(at) } else { copy items[at] }
    }))
    else => value
  }
}

// Measures roughly how much memory a value takes.
pub fn Value.part_count(self) -> Size {
  match self {
    :undefined | :null | :bool(_) | :number(_) | :unknown(_) => 1
    :string(string) => 1 + string.byte_count() / bytes_per_part
    :list(items) => 1 + items.sum(item => item.part_count())
  }
}

pub fn Call.part_count(self) -> Size {
  @callback.part_count() - 1 + @arguments.sum(argument => argument.part_count())
}

pub fn Value.unknown_count(self) -> Size {
  if self is :list(items) {
    items.count(item => item is :unknown(_))
  } else {
    Int(self is :unknown(_))
  }
}

pub fn Value.has_unknown(self) -> Bool { @unknown_count() > 0 }

// Returns the hole of each `?` that the value is or has.
pub fn Value.holes(self) -> List<Hole> {
  match self {
    :unknown(unknown) => [unknown.hole]
    :list(items) =>
      items.filter_map(item => if item is :unknown(unknown) { unknown.hole } else { none })
    else => []
  }
}

// This order is only for keeping values sorted. A `?` comes first.
pub fn Value.precedes(self, other: Value) -> Bool {
  if self is :unknown(first) and other is :unknown(second) { return first < second }
  if self is :number(first) and other is :number(second) { return first < second }
  if self is :string(first) and other is :string(second) { return first < second }
  if self is :list(items) and other is :list(others) and items.size == others.size {
    for at, item in items {
      if item != others[at] { return item.precedes(others[at]) }
    }
  }

  rank(self) < rank(other)
}

fn rank(value: Value) -> Int {
  match value {
    :unknown(_) => 0
    :undefined => 1
    :null => 2
    :bool(truth) => 3 + Int(truth)
    :number(_) => 5
    :string(_) => 6
    :list(items) => 7 + items.size
  }
}

pub fn Outcome.value(self) -> read Value {
  match self {
    :returned(value) | :threw(value) => value
  }
}

pub fn Notice.value(self) -> read Value {
  match self {
    :ending(outcome) => outcome.value()
    :reported(error) => error
  }
}

// Each `map` changes its subject's values.
pub fn Outcome.map(self, change: fn(Value) -> Value) -> Outcome {
  match self {
    :returned(value) => :returned(change(value))
    :threw(error) => :threw(change(error))
  }
}

pub fn Notice.map(self, change: fn(Value) -> Value) -> Notice {
  match self {
    :ending(outcome) => :ending(outcome.map(change))
    :reported(error) => :reported(change(error))
  }
}

pub fn Call.map(self, change: fn(Value) -> Value) -> Call {
  Call { callback: change(@callback), arguments: @arguments.map(change) }
}

// Each `could_be` says whether two things are the same, apart from where either has a `?`.
pub fn Value.could_be(self, other: Value) -> Bool {
  claim result == are_alike(self, other)

  if self is :unknown(_) or other is :unknown(_) { return true }
  if self is :list(items) and other is :list(others) { return could_all_be(items, others) }
  self == other
}

pub fn Outcome.could_be(self, other: Outcome) -> Bool {
  match self {
    :returned(value) => other is :returned(second) and value.could_be(second)
    :threw(error) => other is :threw(second) and error.could_be(second)
  }
}

pub fn Notice.could_be(self, other: Notice) -> Bool {
  match self {
    :ending(outcome) => other is :ending(second) and outcome.could_be(second)
    :reported(error) => other is :reported(second) and error.could_be(second)
  }
}

pub fn Call.could_be(self, other: Call) -> Bool {
  @callback.could_be(other.callback) and could_all_be(@arguments, other.arguments)
}

fn could_all_be(values: [Value], others: [Value]) -> Bool {
  claim result == are_all_alike(values, others)

  pair_up(values, others, (value, other) => value.could_be(other))
}

// Whether two lists are as long, and agree in each place.
pub fn pair_up<E>(
  values: [Value],
  others: [Value],
  agree: fn(Value, Value) -> Bool fails E,
) -> Bool {
  if values.size != others.size { return false }
  for at, value in values {
    if not agree(value, others[at]) { return false }
  }

  true
}

// Each `written` gives its subject as an observation would spell it.
pub fn Value.written(self) -> Text {
  match self {
    :undefined => "undefined"
    :null => "null"
    :bool(truth) => "{truth}"
    :number(number) => "{number}"
    :string(string) => string.written()
    :list(items) => "[{with_commas(items)}]"
    :unknown(_) => "?"
  }
}

pub fn Outcome.written(self) -> Text {
  match self {
    :returned(value) => "returned {value.written()}"
    :threw(error) => "threw {error.written()}"
  }
}

pub fn Notice.written(self) -> Text {
  match self {
    :ending(outcome) => outcome.written()
    :reported(error) => "reported {error.written()}"
  }
}

pub fn Call.written(self) -> Text {
  start = "call {@callback.written()}"
  if @arguments.is_empty() { start } else { "{start} with {with_commas(@arguments)}" }
}

fn with_commas(values: [Value]) -> Text { values.map(value => value.written()).join(", ") }

// A `?` stands for any one value. All else has to be the same, down to the size of a list.
pub spec fn are_alike(value: Value, other: Value) -> Bool {
  match value {
    :unknown(_) => true
    :list(items) if other is :list(others) => are_all_alike(items, others)
    else => other is :unknown(_) or other == value
  }
}

pub spec fn are_all_alike(values: [Value], others: [Value]) -> Bool {
  values.size == others.size and every at in 0..values.size { are_alike(values[at], others[at]) }
}
