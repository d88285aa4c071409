// Parses the parts of a step that stand for values.
import ./sentence { Sentence }
import ./standard { Expression, Variable }

// The variables that an algorithm has introduced so far. Each one's position is its slot.
pub type Scope { names: Set<Text> }

const reserved: List<Text> = ["undefined", "null", "true", "false", "with"]

pub fn Scope.new() -> Scope { Scope { names: Set() } }

pub fn Scope.count(self) -> Size { @names.size }

// Reads a variable's name, and introduces it if it's new.
pub fn Scope.declare(edit self, edit sentence: Sentence) -> Variable {
  var ahead = copy sentence
  @names.add(variable_name(edit ahead) else fail sentence.error("expected a variable's name"))
  @variable(edit sentence)
}

// Reads the name of a variable that has been introduced.
pub fn Scope.variable(self, edit sentence: Sentence) -> Variable {
  start = copy sentence
  name = variable_name(edit sentence) else fail start.error("expected a value")
  slot =
    @names.position(name) else fail start.error("no `Let` or `given` above introduces `{name}`")
  Variable { name, slot }
}

fn variable_name(edit sentence: Sentence) -> Text? {
  name = sentence.word()
  if (try name.get(0)).is_letter() and not reserved.has(name.lower_ascii()) { name } else { none }
}

pub fn Scope.expression(self, edit sentence: Sentence) -> Expression {
  if sentence.literal() is some(value) { return :literal(value) }
  :variable(@variable(edit sentence))
}

// Reads "with a, b", if it comes next.
pub fn Scope.arguments(self, edit sentence: Sentence) -> List<Expression> {
  if not sentence.eat("with") { return [] }
  var arguments: List<Expression> = [@expression(edit sentence)]
  while sentence.eat(",") { arguments.push(@expression(edit sentence)) }
  arguments
}
