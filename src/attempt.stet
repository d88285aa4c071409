// One attempt to reproduce an observation, which the search takes forward a leg at a time.
import ./machine { Machine }
import ./trial { Trial }

// A run that has reproduced the observation's first `matched` events.
pub data Attempt { machine: Machine, matched: Size = 0 }

pub type Stop =
  | paused      // at a choice, or to give other attempts a turn
  | reproduced  // the whole observation
  | diverged    // The machine's status says what it did instead.
  | mistaken

// `cost` is what the leg takes from the budget.
pub data Leg { attempt: Attempt, stop: Stop, cost: Int }

// An attempt pauses after this many moves, so that one that never ends can't hold up the others.
pub const leg_moves = 128

// A leg copies, compares and stores the machine. Charging a move for each so many of its parts
// makes the budget bound time and memory even if the machine keeps growing.
const parts_per_move = 4

pub fn Attempt.first(trial: Trial) -> Attempt { Attempt { machine: trial.start } }

// Returns the number of ways to go on from a pause.
pub fn Attempt.option_count(self) -> Size {
  if @machine.status is :choosing(freedom) { freedom.option_count() } else { 1 }
}

// Goes on from a pause by one of its options, as far as the next stop.
pub fn Attempt.follow(self, trial: Trial, option: Size, max_moves: Int = leg_moves) -> Leg {
  var attempt = copy self, stop: Stop? = none, moves = 0
  if attempt.machine.status is :choosing(_) { attempt.machine.choose(option) }
  while stop is none and moves < max_moves {
    stop = attempt.move(trial)
    moves += 1
  }

  parts = max(@machine.part_count(), attempt.machine.part_count())
  Leg { attempt, stop: stop else :paused, cost: moves + parts / parts_per_move }
}

// Returns none if the attempt can go on.
fn Attempt.move(edit self, trial: Trial) -> Stop? {
  events = trial.observation.events
  match @machine.status {
    :ready => @machine.advance(trial.standard)
    :choosing(_) => return :paused
    :calling(call, _) => {
      event = events.get(@matched) else return :diverged
      if call != event.call { return :diverged }
      @machine.answer(event.reply)
      @matched += 1
    }
    :finished(outcome) => {
      is_exact = @matched == events.size and outcome == trial.observation.ending
      return if is_exact { :reproduced } else { :diverged }
    }
    :mistaken(_) => return :mistaken
  }

  none
}

// Whether taking these options, one at each pause, reproduces the rest of the observation.
pub spec fn can_reproduce(trial: Trial, attempt: Attempt, options: [Size]) -> Bool {
  option = options.first() else return false
  if option >= attempt.option_count() { return false }
  leg = leg_of(trial, attempt, option) else return false
  leg.stop is :reproduced
    or (leg.stop is :paused and can_reproduce(trial, leg.attempt, options[1..]))
}

// This is `follow` as proofs see it, and is none if that doesn't return.
pub spec fn leg_of(trial: Trial, attempt: Attempt, option: Size) -> Leg? {
  opaque

  if attempt.follow(trial, option) returns leg { return leg }
  none
}
