// What the search's work takes from the budget, and how far the budget lets a run be checked with
// real values. An ordinary move costs 1, and whatever takes more time or memory costs more, so that
// the budget bounds those however large the steps and values are.
import ./machine { Machine }
import ./observation { Event }
import ./standard { Condition, Expression, Place, Standard, Step, Variable }
import ./values { Value, bytes_per_part }

// A move costs 1 more for each so many parts that it may copy or compare.
const handled_parts_per_unit = 16

// A leg copies, compares and stores the machine, and costs 1 more for each so many of its parts.
const stored_parts_per_unit = 4

// The search takes a `?` to be small until a line shows otherwise, but in the check with real
// values it has its real size from the start. So for each unit of the budget, that check may spend
// this much at the search's prices, and hold this many parts.
const check_spending_per_unit = 64
const check_parts_per_unit = 32

// This has a weight for each step of `Standard.blocks`.
pub type Prices { blocks: List<List<Weight>> }

// The parts that a step may handle. `quote` is for its wording, which has its strings and names,
// and which a report may print. `mentions` counts how often it reads each variable. A step that
// `looks_around` may read more than it mentions, once something is assumed about a `?`.
data Weight {
  quote: Size,
  other: Size = 0,
  mentions: Map<Variable, Int> = Map(),
  saves_variables: Bool = false,
  looks_around: Bool = false,
}

pub fn Prices.new(standard: Standard) -> Prices {
  Prices { blocks: standard.blocks.map(steps => steps.map(step => Weight(standard, step))) }
}

// The price of a machine's next move. It's known beforehand, since one step can build a value
// that's far larger than the text.
pub fn Prices.advance(self, machine: Machine) -> Int {
  place = machine.next_step() else return 1
  1 + @weight(place).part_count(machine) / handled_parts_per_unit
}

// The price of comparing a machine's line with the observation's, and going on if it fits.
pub fn Prices.pass(machine: Machine, seen: Event) -> Int {
  var parts = 0
  if machine.shown_unknowns() > 0 { parts += parts_learned(machine, seen) }
  if seen is :call(_, reply) and machine.fits(seen) { parts += reply.value().part_count() }
  1 + parts / handled_parts_per_unit
}

// Each `?` that a machine passes on, or knows of, may turn out to be the largest value in the line.
// It also looks through all of its values, for those that it can forget.
fn parts_learned(machine: Machine, seen: Event) -> Size {
  largest = seen.values().map(value => value.part_count()).max() else 0
  (machine.shown_unknowns() + machine.variables.known.part_count()) * largest
    + machine.part_count()
    + machine.queues.saved_part_count()
}

// What a leg costs besides its moves. If it starts with a choice, a report may quote that step.
pub fn Prices.leg(self, start: Machine, end: Machine, is_stored: Bool) -> Size {
  quote = if start.status is :choosing(_) { @weight(start.at).quote } else { 0 }
  handled = quote + saved_parts_handled(start, end, is_stored)
  max(start.part_count(), end.part_count()) / stored_parts_per_unit
    + handled / handled_parts_per_unit
}

// A leg copies the variables of the jobs that it begins, and compares the rest if its end is
// stored, or looks through them if anything is known of a `?`. A job that was queued in the same
// leg has been paid for by that step.
fn saved_parts_handled(start: Machine, end: Machine, is_stored: Bool) -> Size {
  (before, after) = (start.queues.saved_part_count(), end.queues.saved_part_count())
  if is_stored or not start.variables.known.is_empty() {
    max(before, after)
  } else {
    max(before - after, 0)
  }
}

fn Prices.weight(self, place: Place) -> read Weight { @blocks[Int(place.block)][place.index] }

fn Weight.part_count(self, machine: Machine) -> Size {
  (variables, known) = (machine.variables, machine.variables.known.value)
  var parts = @quote + @other, ruler = known.ruler()
  if @looks_around and not known.is_empty() { parts += machine.part_count() }
  if @saves_variables { parts += variables.own.part_count() }
  for variable, count in @mentions {
    parts += count * (variables.get(variable).map(value => ruler.measure(value)) else 1)
  }

  parts
}

fn Weight.new(standard: Standard, step: Step) -> Weight {
  bytes = step.number.size + standard.algorithms[step.algorithm].name.size + step.wording.size
  var weight = Weight { quote: bytes / bytes_per_part }
  match step.action {
    :assign(_, value) | :exit(value) | :throw(value) | :for_each(value, _) => weight.add(value)
    :append(value, _) => {
      weight.add(value)
      weight.looks_around = true
    }
    :call(callback, arguments, _) => {
      weight.add(callback)
      for argument in arguments { weight.add(argument) }
    }
    :run(id, arguments, _) => {
      weight.other += standard.algorithms[id].variable_count
      for argument in arguments { weight.add(argument) }
    }
    :branch(condition, _, _) | :repeat(condition, _) => weight.add_condition(condition)
    :guard(_, handlers) => weight.other += handlers.sum(handler => handler.part_count())
    :queue_task(source, _) => {
      weight.add(source)
      weight.looks_around = true
      weight.saves_variables = true
    }
    :queue_microtask(_) => weight.saves_variables = true

    // A group's members are paid for by the leg that pauses to choose one.
    :one_of(_) | :any_order(_) => {}
    :note
      | :nothing
      | :clause(_)
      | :break_loop
      | :continue_loop
      | :optionally(_)
      | :checkpoint => {}
  }

  weight
}

fn Weight.add(edit self, expression: Expression) {
  match expression {
    :literal(_) => @other += 1
    :variable(variable) => @mentions.increment(variable)
    :sum(terms) => for term in terms { @add(term.operand) }
    :list(items) => {
      @other += 1
      for item in items { @add(item) }
    }
  }
}

fn Weight.add_condition(edit self, condition: Condition) {
  match condition {
    :compare(left, _, right) => {
      @add(left)
      @add(right)
    }
    :all_of(parts) | :any_of(parts) => for part in parts { @add_condition(part) }
  }
}

// What the check with real values has used so far. `measured_at` is what it had spent when its
// machine was last measured.
pub type CheckLimit { budget: Int, example_parts: Int = 0, spent: Int = 0, measured_at: Int = 0 }

// The check would go over its limit.
pub type TooCostly {}

pub fn CheckLimit.new(budget: Int) -> CheckLimit { CheckLimit { budget } }

// Charges for a value that's to stand in for a `?`.
pub fn CheckLimit.charge_example(edit self, example: Value) {
  @example_parts += example.part_count()
  @need_room_for(@example_parts)
}

// Charges for a machine's next move, before it's made.
pub fn CheckLimit.charge_advance(edit self, prices: Prices, machine: Machine) {
  price = prices.advance(machine)
  @spent += price
  if price > @budget or @spent / check_spending_per_unit > @budget { fail TooCostly {} }

  // Measuring is slow, and the machine grows only by what its steps pay for.
  if @spent - @measured_at > @budget {
    @need_room_for(machine.part_count() + machine.queues.saved_part_count())
    @measured_at = @spent
  }
}

fn CheckLimit.need_room_for(self, parts: Int) {
  if parts / check_parts_per_unit > @budget { fail TooCostly {} }
}
