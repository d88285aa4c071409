// Works out the values and conditions in a step.
import ./knowledge { Knowledge }
import ./questions { are_equal, has_item, is_item, is_less, is_number, is_string, sum, try_as_list }
import ./standard { Condition, Expression, Relation, Term, Variable }
import ./values { Value }

// A step that makes no sense, such as one that reads a variable before it has a value. That's the
// transcriber's slip and not an error of the standard's, so no step can catch it.
pub data Mistake { message: Text }

// The values of some variables. A slot is none until its variable has one.
pub data Slots { values: List<Value?> }

// What a step can see. `own` belongs to one run of its algorithm. A slot may still have a `?` that
// `known` has settled since, so a value is resolved as it's read.
pub data Variables { own: Slots, common: Slots, known: Frozen<Knowledge> }

pub fn Slots.part_count(self) -> Int { @values.sum(slot => slot?.part_count() else 1) }

pub fn Slots.each_value(self, visit: fn(Value)) {
  for slot in @values {
    if slot is some(value) { visit(value) }
  }
}

pub fn Variables.part_count(self) -> Int {
  @own.part_count() + @common.part_count() + @known.part_count()
}

pub fn Variables.get(self, variable: Variable) -> read Value? {
  if variable.is_shared { @common.values[variable.slot] } else { @own.values[variable.slot] }
}

pub fn Variables.store(edit self, variable: Variable, take value: Value) {
  edit slots = if variable.is_shared { @common } else { @own }
  slots.values[variable.slot] = value
}

pub fn Variables.value(self, expression: Expression) -> Value {
  match expression {
    :literal(value) => value
    :variable(variable) => {
      value = @get(variable)
        else fail Mistake { message: "`{variable.name.value}` has no value yet" }
      if @known.is_empty() { value } else { @known.resolved(value) }
    }
    :sum(terms) => @total(terms)
    :list(items) => :list(items.map(item => @item(item)))
  }
}

pub fn Variables.values(self, expressions: [Expression]) -> List<Value> {
  expressions.map(expression => @value(expression))
}

pub fn Variables.string(self, expression: Expression) -> Value {
  value = @value(expression)
  if not is_string(@known.value, value) { fail wrong_kind(value, "a string") }
  value
}

pub fn Variables.list(self, expression: Expression) -> List<Value> {
  match @value(expression) {
    :list(items) => items
    other => {
      if other is :unknown(unknown) { try_as_list(@known.value, unknown.value) }
      fail wrong_kind(other, "a list")
    }
  }
}

// Lists don't nest, or a loop could double a value's size at each step and outrun the budget.
fn Variables.item(self, expression: Expression) -> Value {
  value = @value(expression)
  if not is_item(@known.value, value) { fail Mistake { message: "a list can't hold another list" } }
  value
}

pub fn Variables.append(edit self, expression: Expression, list: Variable) {
  item = @item(expression)
  edit slots = if list.is_shared { @common } else { @own }
  if edit slots.values[list.slot] is some(:list(items)) { return items.push(item) }

  // The variable may have a `?` that stands for a list.
  @store(list, :list(@list(:variable(list)) + [item]))
}

fn Variables.number(self, expression: Expression) -> Value {
  value = @value(expression)
  if not is_number(@known.value, value) { fail wrong_kind(value, "a number") }
  value
}

fn Variables.total(self, terms: [Term]) -> Value {
  var total = Value.number(0)
  for term in terms {
    operand = @value(term.operand)

    // This is the usual case, and much the quicker.
    if edit total is :number(so_far) and operand is :number(number) {
      next = if term.is_subtracted {
        so_far.checked_sub(number)
      } else {
        so_far.checked_add(number)
      }

      so_far = next else fail overflow()
    } else {
      if not is_number(@known.value, operand) { fail wrong_kind(operand, "a number") }
      total = sum(@known.value, total, term.is_subtracted, operand) else fail overflow()
    }
  }

  total
}

pub fn Variables.holds(self, condition: Condition) -> Bool {
  match condition {
    :compare(left, relation, right) => @relates(left, relation, right)
    :all_of(parts) => parts.all(part => @holds(part))
    :any_of(parts) => parts.any(part => @holds(part))
  }
}

fn Variables.relates(self, left: Expression, relation: Relation, right: Expression) -> Bool {
  match relation {
    :less | :at_least => {
      is_less(@known.value, @number(left), @number(right)) == (relation is :less)
    }
    :greater | :at_most => {
      (first, second) = (@number(left), @number(right))
      is_less(@known.value, second, first) == (relation is :greater)
    }
    :differs => not are_equal(@known.value, @value(left), @value(right))
    :equals => are_equal(@known.value, @value(left), @value(right))
    :contains => has_item(@known.value, @list(left), @value(right))
    :lacks => not has_item(@known.value, @list(left), @value(right))
  }
}

fn overflow() -> Mistake { Mistake { message: "the sum doesn't fit in 64 bits" } }

// A message doesn't spell out a larger value, since the budget doesn't pay for that.
const max_shown_parts = 32

fn wrong_kind(value: Value, wanted: Str) -> Mistake {
  shown = if value.part_count() <= max_shown_parts {
    value.written()
  } else if value is :list(_) {
    "a large list"
  } else {
    "a long string"
  }

  Mistake { message: "{shown} isn't {wanted}" }
}
