// One attempt to reproduce an observation, which the search takes forward a leg at a time.
import ./machine { Machine }
import ./prices { Prices }
import ./reachability { Moves, after_choice, one_more_move, reproduces_within }
import ./trial { Trial }

// A run that has reproduced the observation's first `matched` events.
pub data Attempt { machine: Machine, matched: Size = 0 }

pub type Stop =
  | paused      // at a choice, or to give other attempts a turn
  | reproduced  // the whole observation
  | diverged    // The machine's status says what it did instead.
  | mistaken

type Allowance = Int where it >= 0

// `cost` is what the leg takes from the budget.
pub data Leg { attempt: Attempt, stop: Stop, cost: Int }

// An attempt pauses after this many moves, so that one that never ends can't hold up the others.
const leg_moves = 128

pub fn Attempt.first(trial: Trial) -> Attempt { Attempt { machine: trial.start } }

// Returns the number of ways to go on from a pause.
pub fn Attempt.option_count(self) -> Size {
  if @machine.status is :choosing(freedom) { freedom.option_count() } else { 1 }
}

// Goes on from a pause by one of its options, as far as the next stop. If the allowance doesn't
// cover a move, the leg pauses before it, and its cost is more than the allowance.
pub fn Attempt.follow(self, trial: Trial, option: Size, allowance: Allowance) -> Leg {
  // A leg costs the prices of its moves and of the leg itself. No move is made that isn't covered.
  claim result.cost
    == paid_for_moves() + trial.prices.leg(@machine, result.attempt.machine, result.stop is :paused)
  claim before Attempt.move(_, _) { paid_for_moves() <= allowance }
  claim Attempt.move.calls.size <= min(result.cost, allowance)
  claim result.cost >= 1

  // A leg never loses a run that would have matched.
  claim if result.stop is :diverged | :mistaken { is_dead_end(trial, self, option) }
  claim if result.stop is :paused and result.cost <= allowance {
    gets_closer(trial, self, option, result.attempt)
  }

  var attempt = copy self, stop: Stop? = none, moves = 0, cost = 0
  if attempt.machine.status is :choosing(_) { attempt.machine.choose(option) }
  while stop is none and moves < leg_moves {
    invariant cost == paid_for_moves()
    invariant moves == Attempt.move.calls.size and moves <= cost <= allowance
    invariant if moves == 0 and @machine.status is not :choosing(_) {
      attempt == self and stop is none
    } else if stop is none | :paused {
      gets_closer(trial, self, option, attempt)
    }

    cost += attempt.price(trial)
    if cost > allowance { break }
    stop = attempt.move(trial)
    moves += 1
  }

  cost += trial.prices.leg(@machine, attempt.machine, is_stored: stop is none | :paused)
  Leg { attempt, stop: stop else :paused, cost }
}

// The prices of the moves that a leg has made or stopped at.
spec fn paid_for_moves() -> Int { Attempt.price.calls.sum(call => call.result else 0) }

// What the next move costs.
fn Attempt.price(self, trial: Trial) -> Int {
  claim result >= 1

  match @machine.status {
    :ready => trial.prices.advance(@machine)
    :calling(_, _) | :announcing(_) => {
      Prices.pass(@machine, trial.observation.events.get(@matched) else return 1)
    }
    :choosing(_) | :finished | :mistaken(_) => 1
  }
}

// Returns none if the attempt can go on. This is public only so that a claim can count its calls.
pub fn Attempt.move(edit self, trial: Trial) -> Stop? {
  claim (result is :paused) == (old @machine.status is :choosing(_))
  claim if result is not none { self == old self }
  claim every moves: Moves {
    if (old self).reproduces_within(trial, moves.count) {
      if result is none {
        @reproduces_within(trial, moves.count - 1) and @reproduces_within(trial, moves.count)
      } else {
        result is :paused | :reproduced
      }
    }
  } by {
    if @reproduces_within(trial, moves.count - 1) {
      one_more_move(trial, @machine, @matched, moves.count - 1)
    }
  }

  events = trial.observation.events
  match @machine.status {
    :ready => @machine.advance(trial.standard)
    :choosing(_) => return :paused
    :calling(_, _) | :announcing(_) => {
      seen = events.get(@matched) else return :diverged
      if not @machine.fits(seen) { return :diverged }

      // A run that ends with this line takes no further move, so its leg can't pause in between.
      if seen is :notice(_) and @matched + 1 == events.size and not @machine.has_other_work() {
        return :reproduced
      }

      @machine.pass(seen)
      @matched += 1
    }
    :finished => return if @matched == events.size { :reproduced } else { :diverged }
    :mistaken(_) => return :mistaken
  }

  none
}

pub spec fn Attempt.reproduces_within(self, trial: Trial, moves: Int) -> Bool {
  reproduces_within(trial, @machine, @matched, moves)
}

// The same, for the runs that take this option at the pause.
pub spec fn Attempt.reproduces_by(self, trial: Trial, option: Size, moves: Int) -> Bool {
  if @machine.status is not :choosing(_) { return @reproduces_within(trial, moves) }
  after_choice(@machine, option) is some(next)
    and reproduces_within(trial, next, @matched, moves - 1)
}

// No run that takes this option reproduces the observation.
pub spec fn is_dead_end(trial: Trial, attempt: Attempt, option: Size) -> Bool {
  every moves: Moves { not attempt.reproduces_by(trial, option, moves.count) }
}

// If a run that takes this option reproduces the observation, a shorter one from `next` does.
pub spec fn gets_closer(trial: Trial, attempt: Attempt, option: Size, next: Attempt) -> Bool {
  every moves: Moves {
    if attempt.reproduces_by(trial, option, moves.count) {
      next.reproduces_within(trial, moves.count - 1)
    }
  }
}
