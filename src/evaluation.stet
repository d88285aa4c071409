// Works out the values in a step.
import ./standard { Expression }
import ./values { Value }

// A step that makes no sense, such as one that reads a variable before it has a value. That's the
// transcriber's slip and not an error of the standard's, so no step can catch it.
pub data Mistake { message: Text }

pub data Variables { slots: List<Value?> }

pub fn Variables.part_count(self) -> Int { @slots.sum(slot => slot?.part_count() else 1) }

pub fn Variables.value(self, expression: Expression) -> Value {
  match expression {
    :literal(value) => value
    :variable(variable) => @slots[variable.slot]
      else fail Mistake { message: "`{variable.name}` has no value yet" }
  }
}

pub fn Variables.values(self, expressions: [Expression]) -> List<Value> {
  expressions.map(expression => @value(expression))
}

pub fn Variables.string(self, expression: Expression) -> Text {
  value = @value(expression)
  :string(text) = value else fail wrong_kind(value, "a string")
  text
}

fn wrong_kind(value: Value, wanted: Str) -> Mistake {
  Mistake { message: "{value.written()} isn't {wanted}" }
}
