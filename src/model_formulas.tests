// The model's own values, expressions and conditions: how to draw them, and what they come to.
import random { Rng }

// `word` is any other literal, as it's spelled.
pub type Datum = number(Int) | word(Text) | list(List<Datum>)

// Every algorithm is given x and log. Only a `Let` gives y a value. A text that queues work also
// has the last two, which are shared.
pub type Name = x | log | y | total | history

pub const shared_lines = "Shared total is 0.\nShared history is [2].\n"

pub type Formula =
  | literal(Datum)
  | variable(Name)
  | sum(Formula, is_subtracted: Bool, Formula)
  | list(List<Formula>)

pub type Question = compare(Formula, relation: Text, Formula) | joined(word: Text, List<Question>)

// The step makes no sense.
pub data Nonsense {}

pub data Bindings { by_name: List<Datum?> }

pub fn Datum.prose(self) -> Text {
  match self {
    :number(number) => "{number}"
    :word(word) => word
    :list(items) => "[{items.map(item => item.prose()).join(", ")}]"
  }
}

pub fn Formula.prose(self) -> Text {
  match self {
    :literal(datum) => datum.prose()
    :variable(name) => name.name
    :sum(left, false, right) => "{left.prose()} + {right.prose()}"
    :sum(left, true, right) => "{left.prose()} - {right.prose()}"
    :list(items) => "[{items.map(item => item.prose()).join(", ")}]"
  }
}

pub fn Question.prose(self) -> Text {
  match self {
    :compare(left, relation, right) => "{left.prose()} {relation} {right.prose()}"
    :joined(word, parts) => {
      parts
        .map(part => if part is :joined(_, _) { "({part.prose()})" } else { part.prose() })
        .join(" {word} ")
    }
  }
}

const words: List<Text> = ["undefined", "null", "true", "false", `"0"`, `"a"`]

// Mostly a small number, so that values often meet.
pub fn draw_datum(edit rng: Rng) -> Datum {
  match rng.below(40) {
    0 => :number(if rng.chance(0.5) { Int.max_value() } else { Int.min_value() })
    1 | 2 | 3 => :word(words[rng.below(words.size)])
    else => :number(rng.below(3))
  }
}

// Draws what's usually a number. `names` has the variables that it may read.
pub fn draw_number(edit rng: Rng, names: [Name]) -> Formula {
  if rng.chance(0.25) {
    return :sum(draw_number(edit rng, names), rng.chance(0.5), draw_operand(edit rng, names))
  }

  draw_operand(edit rng, names)
}

fn draw_operand(edit rng: Rng, names: [Name]) -> Formula {
  match rng.below(40) {
    0 => :variable(:log)
    1..=8 if names.has(:y) => :variable(:y)
    9..=15 if names.has(:total) => :variable(:total)
    1..=22 => :variable(:x)
    else => :literal(draw_datum(edit rng))
  }
}

// Draws what's usually a list.
pub fn draw_list(edit rng: Rng, names: [Name]) -> Formula {
  match rng.below(20) {
    0 => draw_operand(edit rng, names)
    1..=3 if names.has(:history) => :variable(:history)
    1..=8 => :variable(:log)
    else => :list(List.filled_by(rng.below(4), _ => draw_number(edit rng, names)))
  }
}

pub fn draw_formula(edit rng: Rng, names: [Name]) -> Formula {
  if rng.chance(0.2) { draw_list(edit rng, names) } else { draw_number(edit rng, names) }
}

const orderings: List<Text> = ["is less than", "is greater than", "is at most", "is at least"]

pub fn draw_question(edit rng: Rng, names: [Name]) -> Question {
  is_first = rng.chance(0.5)
  match rng.below(10) {
    0 | 1 => {
      parts = List.filled_by(rng.between(2, 3), _ => draw_question(edit rng, names))
      :joined(if is_first { "and" } else { "or" }, parts)
    }
    2 | 3 => {
      relation = if is_first { "contains" } else { "does not contain" }
      :compare(draw_list(edit rng, names), relation, draw_number(edit rng, names))
    }
    4..=6 => {
      relation = if is_first { "is" } else { "is not" }
      :compare(draw_formula(edit rng, names), relation, draw_formula(edit rng, names))
    }
    else => {
      relation = orderings[rng.below(orderings.size)]
      :compare(draw_number(edit rng, names), relation, draw_number(edit rng, names))
    }
  }
}

pub fn Bindings.new(take x: Datum, take log: Datum) -> Bindings {
  Bindings { by_name: [x, log, none, :number(0), :list([:number(2)])] }
}

// Returns these bindings, with the shared variables as `latest` has them.
pub fn Bindings.sharing(take self, latest: Bindings) -> Bindings {
  for name in [Name.total, Name.history] { @by_name[Int(name)] = latest.by_name[Int(name)] }
  self
}

pub fn Bindings.set(edit self, name: Name, take datum: Datum) { @by_name[Int(name)] = datum }

pub fn Bindings.datum(self, formula: Formula) -> Datum {
  match formula {
    :literal(datum) => datum
    :variable(name) => @by_name[Int(name)] else fail Nonsense {}
    :sum(left, is_subtracted, right) => {
      exact = i128(@number(left)) + i128(@number(right)) * if is_subtracted { -1 } else { 1 }
      :number(Int.of(exact) else fail Nonsense {})
    }
    :list(items) => :list(items.map(item => @item(item)))
  }
}

pub fn Bindings.item(self, formula: Formula) -> Datum {
  datum = @datum(formula)
  if datum is :list(_) { fail Nonsense {} }
  datum
}

pub fn Bindings.items(self, formula: Formula) -> List<Datum> {
  :list(items) = @datum(formula) else fail Nonsense {}
  items
}

fn Bindings.number(self, formula: Formula) -> Int {
  :number(number) = @datum(formula) else fail Nonsense {}
  number
}

pub fn Bindings.answer(self, question: Question) -> Bool {
  match question {
    :joined("and", parts) => parts.all(part => @answer(part))
    :joined(_, parts) => parts.any(part => @answer(part))
    :compare(left, relation, right) => match relation {
      "is" => @datum(left) == @datum(right)
      "is not" => @datum(left) != @datum(right)
      "is less than" => @number(left) < @number(right)
      "is greater than" => @number(left) > @number(right)
      "is at most" => @number(left) <= @number(right)
      "is at least" => @number(left) >= @number(right)
      "contains" => @items(left).has(@datum(right))
      "does not contain" => not @items(left).has(@datum(right))
      else => panic("no other relation is drawn")
    }
  }
}
