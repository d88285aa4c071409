// Runs a text one move at a time. A machine makes no choices of its own: it pauses wherever the
// text grants a freedom, depends on a `?` or does something that a tester can see. It's a plain
// value, so the search can copy it to try another choice, and can tell when two attempts have come
// to the same state.
//
// This file has that state, and the moves `advance` and `choose`. The third move is `pass`, in
// machine/lines.stet.
import ./evaluation { Mistake, Slots, Variables }
import ./knowledge { Assumption, Knowledge }
import ./observation { Event }
import ./questions { Doubt, are_equal, trying_each }
import ./queues { Job, Queues, Source, has_added, has_taken }
import ./standard { Algorithm, BlockId, Expression, Handler, Iteration, Place, Standard, Variable }
import ./values { Call, Hole, Notice, Outcome, Unknown, Value, are_alike, are_all_alike }

part machine/steps, machine/errors, machine/event_loop
part machine/lines, machine/guesses, machine/measures

// `at` is the step that's running or that ran last, or the first of an algorithm or a job that's
// just begun. `frames` has only the work of what's running, so no exit or error can reach any
// other.
pub type Machine {
  pub readonly status: Status,
  pub readonly at: Place,
  frames: List<Frame>,
  pub readonly variables: Variables,
  running: Running,
  waiting: Box<Checkpoint>?,  // in a box, since most of the states that a search stores have none
  pub readonly queues: Queues,
}
  claim @waiting is none or @running is :microtask

  // A run ends only when nothing is queued, and no steps are waiting for a checkpoint.
  claim if @status is :finished { @queues.is_empty() and @waiting is none }
  claim if @status is :choosing(:task_order(_)) {
    @queues.microtasks.is_empty() and @waiting is none
  }

pub type Status =
  | ready
  | choosing(Freedom)
  | calling(Call, target: Variable?)
  | announcing(Notice)
  | finished
  | mistaken(Text)

pub type Freedom =
  | optional(BlockId)
  | one_of(List<Place>)
  | step_order(List<Place>)
  | item_order(Iteration, List<Value>)
  | task_order(origins: List<Place>)
  | guess(List<Assumption>)  // There are none if the last one was impossible.

// How a freedom was used.
pub type Decision =
  | perform
  | skip
  | pick(Place)
  | next_step(Place)
  | next_item(Value)
  | next_task(source: Value, origin: Place)
  | guess

const optional_decisions: List<Decision> = [:perform, :skip]

// Work that's still to do. The last frame comes first.
type Frame =
  | step(Place)
  | steps_from(Place)
  | unordered(owner: Place, left: List<Place>)
  | repeat(Place)
  | for_each(owner: Place, Iteration, left: List<Value>)
  | caller(Caller)
  | guard(List<Handler>)  // the end of a `Try`
  | throw(Unknown)        // a callback's error, whose `Catch` depends on what it is

// A step that's waiting for the algorithm that it ran.
data Caller { place: Place, variables: Slots, target: Variable? }

pub fn Freedom.option_count(self) -> Size {
  match self {
    :optional(_) => 2
    :one_of(places) | :step_order(places) | :task_order(places) => places.size
    :item_order(_, items) => items.size
    :guess(options) => options.size
  }
}

pub fn Machine.new(standard: Standard, algorithm: Algorithm, arguments: [Value]) -> Machine {
  first = Place { block: algorithm.body, index: 0 }
  Machine {
    status: :ready,
    at: first,
    frames: [:steps_from(first)],
    variables: Variables {
      own: first_variables(algorithm, arguments),
      common: Slots { values: standard.shared_values.map(value => some(value)) },
      known: Frozen.of(Knowledge()),
    },
    running: :algorithm,
    waiting: none,
    queues: Queues(),
  }
}

// Returns the steps that are waiting for an algorithm, outermost first, and then the current step.
pub fn Machine.path(self) -> List<Place> {
  var path = @frames.filter_map(frame => if frame is :caller(caller) { caller.place } else { none })
  path.push(@at)
  path
}

// Returns the step that the next move will begin, if any.
pub fn Machine.next_step(self) -> Place? {
  frame = try @frames.last()
  if frame is :step(place) | :steps_from(place) | :repeat(place) { place } else { none }
}

// Makes one move, and returns the step that it began, if any.
pub fn Machine.advance(edit self, standard: Standard) -> ignorable Place? {
  require @status is :ready
  claim loses_no_job(old self, self) or any source: Source? {
    any job: Job { has_added(old @queues, source, job, @queues) }
  }

  claim keeps_waiting_steps(old self, self)

  frame = @frames.pop() else {
    @end(:returned(:undefined))
    return none
  }

  match take frame {
    :step(place) | :repeat(place) => return @try_step(standard, place)
    :steps_from(place) => {
      if place.index + 1 < standard.blocks[place.block].size {
        @frames.push(:steps_from(Place { ..place, index: place.index + 1 }))
      }

      return @try_step(standard, place)
    }
    :unordered(owner, left) => {
      @at = owner
      if left.size == 1 { _ = @run_next(left, 0) } else { @status = :choosing(:step_order(left)) }
    }
    :for_each(owner, iteration, left) => if not left.is_empty() {
      @at = owner
      if iteration.is_unordered and left.size > 1 {
        @status = :choosing(:item_order(iteration, left))
      } else {
        _ = @iterate(iteration, left, 0)
      }
    }
    :caller(caller) => @return_to(caller, :undefined)
    :guard(_) => {}
    :throw(unknown) => {
      error = @variables.known.resolved(:unknown(Frozen.of(unknown)))
      @throw_or_doubt(error) catch doubt { @pause_to_guess(doubt, retry: :throw(unknown)) }
    }
  }

  none
}

// Performs a step and returns it, or returns none if it has to wait for a guess.
fn Machine.try_step(edit self, standard: Standard, place: Place) -> Place? {
  @perform(standard, place) catch e {
    match e {
      Mistake(mistake) => @status = :mistaken(mistake.message)
      Doubt(doubt) => {
        @pause_to_guess(doubt, retry: :step(place))
        return none
      }
    }
  }

  place
}

// Uses the freedom that the machine is paused at. Options are numbered from 0.
pub fn Machine.choose(edit self, option: Size) -> ignorable Decision {
  // The search tries as many options as a freedom counts, so there mustn't be any others.
  claim old @status is :choosing(freedom) and option < freedom.option_count()
  claim loses_no_job(old self, self) and @waiting == old @waiting

  if not @variables.known.is_empty() { @variables.known = Frozen.of(@still_known()) }
  :choosing(freedom) = replace(edit @status, :ready) else panic("there's nothing to choose")
  match take freedom {
    :optional(body) => {
      decision = optional_decisions[option]
      if decision is :perform { @enter(body) }
      decision
    }
    :one_of(places) => {
      @frames.push(:step(places[option]))
      :pick(places[option])
    }
    :step_order(places) => :next_step(@run_next(places, option))
    :item_order(iteration, items) => {
      item = @iterate(iteration, items, option)
      :next_item(@variables.known.resolved(item))
    }
    :task_order(origins) => {
      source = @begin_task(option)
      :next_task(@variables.known.resolved(source.value()), origins[option])
    }
    :guess(options) => {
      @assume(options[option])
      :guess
    }
  }
}
