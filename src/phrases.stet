// Parses the parts of a step that stand for values and conditions.
import ./outline { max_nesting }
import ./sentence { Sentence }
import ./standard { Condition, Expression, Relation, Term, Variable }

// The variables that an algorithm has introduced so far, and the text's shared ones. Each one's
// position is its slot.
pub type Scope { names: Set<Text>, shared_names: Frozen<Set<Text>> }

const reserved: List<Text> = ["undefined", "null", "true", "false", "with", "not"]

pub fn Scope.new() -> Scope { Scope { names: Set(), shared_names: Frozen.of(Set<Text>()) } }

pub fn Scope.count(self) -> Size { @names.size }

// Reads a variable's name, and introduces it if it's new.
pub fn Scope.declare(edit self, edit sentence: Sentence) -> Variable {
  var ahead = copy sentence
  @names.add(@unshared_name(edit ahead))
  @variable(edit sentence)
}

// Reads a new variable's name, and introduces it as shared.
pub fn Scope.share(edit self, edit sentence: Sentence) {
  name = @unshared_name(edit sentence)
  _ = @shared_names.edit_value(names => names.add(name))
}

fn Scope.unshared_name(self, edit sentence: Sentence) -> Text {
  start = copy sentence
  name = variable_name(edit sentence) else fail start.error("expected a variable's name")
  if @shared_names.has(name) {
    fail start.error("`{name}` is shared, so it can't be introduced again")
  }

  name
}

// Reads the name of a variable that has been introduced.
pub fn Scope.variable(self, edit sentence: Sentence) -> Variable {
  start = copy sentence
  name = variable_name(edit sentence) else fail start.error("expected a value")
  if @shared_names.position(name) is some(slot) {
    return Variable { name: Frozen.of(name), slot, is_shared: true }
  }

  slot =
    @names.position(name) else fail start.error("no `Let` or `given` above introduces `{name}`")
  Variable { name: Frozen.of(name), slot, is_shared: false }
}

fn variable_name(edit sentence: Sentence) -> Text? {
  name = sentence.word()
  if (try name.get(0)).is_letter() and not reserved.has(name.lower_ascii()) { name } else { none }
}

pub fn Scope.expression(self, edit sentence: Sentence) -> Expression {
  if not sentence.starts_with("[") { return @sum(edit sentence) }
  :list(sentence.list((edit rest) => @sum(edit rest)))
}

fn Scope.sum(self, edit sentence: Sentence) -> Expression {
  var terms: List<Term> = [Term { is_subtracted: false, operand: @operand(edit sentence) }]
  loop {
    is_subtracted = sentence.eat("-")
    if not is_subtracted and not sentence.eat("+") { break }
    terms.push(Term { is_subtracted, operand: @operand(edit sentence) })
  }

  if terms.size == 1 { terms[0].operand } else { :sum(terms) }
}

fn Scope.operand(self, edit sentence: Sentence) -> Expression {
  if sentence.literal() is some(value) { return :literal(value) }
  :variable(@variable(edit sentence))
}

// Reads "with a, b", if it comes next.
pub fn Scope.arguments(self, edit sentence: Sentence) -> List<Expression> {
  if not sentence.eat("with") { return [] }
  var arguments: List<Expression> = [@expression(edit sentence)]
  while sentence.eat(",") { arguments.push(@expression(edit sentence)) }
  arguments
}

// Readers disagree on what "a and b or c" means, so that needs parentheses.
pub fn Scope.condition(self, edit sentence: Sentence) -> Condition {
  max_depth max_nesting

  var parts: List<Condition> = [@comparison(edit sentence)]
  needs_all = sentence.starts_with("and")
  while sentence.eat(if needs_all { "and" } else { "or" }) {
    parts.push(@comparison(edit sentence))
  }

  if sentence.starts_with("and") or sentence.starts_with("or") {
    fail sentence.error("use parentheses to mix `and` with `or`")
  }

  if parts.size == 1 { return parts.remove(0) }
  if needs_all { :all_of(parts) } else { :any_of(parts) }
}

fn Scope.comparison(self, edit sentence: Sentence) -> Condition {
  if sentence.eat("(") {
    inner = @condition(edit sentence)
    sentence.need(")")
    return inner
  }

  left = @expression(edit sentence)
  for relation in Relation.all {
    if sentence.eat(relation.phrase) { return :compare(left, relation, @expression(edit sentence)) }
  }

  fail sentence.error("expected a comparison, such as `is` or `is not`")
}
