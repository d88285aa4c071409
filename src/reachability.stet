// What it means for a paused run to be able to reproduce the rest of an observation. Only proofs
// use this. It's the bridge between a replay and the search, and so it uses the code of neither.
import ./machine { Machine }
import ./observation { Event }
import ./standard { Standard }
import ./trial { Trial }

// A run may be longer than an Int can count.
pub spec data Moves { count: Int }

pub spec fn can_reproduce(trial: Trial, machine: Machine, matched: Size) -> Bool {
  any moves: Moves { reproduces_within(trial, machine, matched, moves.count) }
}

// Whether some choices take the machine through the events after the first `matched`, and then to
// the end of its run. A choice is any number that the machine will take, whatever it offers.
pub spec fn reproduces_within(trial: Trial, machine: Machine, matched: Size, moves: Int) -> Bool {
  decreases max(moves, 0)

  if moves <= 0 { return false }
  events = trial.observation.events
  match machine.status {
    :ready => after_advance(machine, trial.standard) is some(next)
      and reproduces_within(trial, next, matched, moves - 1)
    :choosing(_) => any option: Size {
      after_choice(machine, option) is some(next)
        and reproduces_within(trial, next, matched, moves - 1)
    }
    :calling(_, _) | :announcing(_) => events.get(matched) is some(seen)
      and after_line(machine, seen) is some(next)
      and reproduces_within(trial, next, matched + 1, moves - 1)
    :finished => matched == events.size
    :mistaken(_) => false
  }
}

// If a run can reproduce the observation after a move, it could before.
pub proof fn step_back(trial: Trial, machine: Machine, matched: Size) {
  spec events = trial.observation.events
  spec can = can_reproduce(trial, machine, matched)
  claim if after_advance(machine, trial.standard) is some(next)
      and can_reproduce(trial, next, matched) {
    can
  }

  claim every option: Size {
    if machine.status is :choosing(_)
        and after_choice(machine, option) is some(next)
        and can_reproduce(trial, next, matched) {
      can
    }
  }

  claim if events.get(matched) is some(seen)
      and after_line(machine, seen) is some(next)
      and can_reproduce(trial, next, matched + 1) {
    can
  }

  claim if machine.status is :finished and matched == events.size { can }

  prove every moves: Moves {
    if reproduces_within(trial, machine, matched, moves.count + 1) { can }
  }
}

// A run that matches within some number of moves does so within one more.
pub proof fn one_more_move(trial: Trial, machine: Machine, matched: Size, moves: Int) {
  decreases max(moves, 0)
  claim if reproduces_within(trial, machine, matched, moves) {
    reproduces_within(trial, machine, matched, moves + 1)
  }

  if moves <= 0 { return }
  if after_advance(machine, trial.standard) is some(next) {
    one_more_move(trial, next, matched, moves - 1)
  }

  prove every option: Size {
    if after_choice(machine, option) is some(next)
        and reproduces_within(trial, next, matched, moves - 1) {
      reproduces_within(trial, next, matched, moves)
    }
  } by {
    if after_choice(machine, option) is some(next) {
      one_more_move(trial, next, matched, moves - 1)
    }
  }

  if trial.observation.events.get(matched) is some(seen)
      and after_line(machine, seen) is some(next) {
    one_more_move(trial, next, matched + 1, moves - 1)
  }
}

// These are the machine's moves as proofs see them. Each is none if the move panics.
pub spec fn after_advance(machine: Machine, standard: Standard) -> Machine? {
  opaque

  if machine.status is :ready and advanced(machine, standard) returns next { return next }
  none
}

pub spec fn after_choice(machine: Machine, option: Size) -> Machine? {
  opaque

  if chosen(machine, option) returns next { return next }
  none
}

// This one is also none if the line doesn't fit.
pub spec fn after_line(machine: Machine, seen: Event) -> Machine? {
  opaque

  if machine.fits(seen) returns is_match and is_match and passed(machine, seen) returns next {
    return next
  }

  none
}

fn advanced(take machine: Machine, standard: Standard) -> Machine {
  machine.advance(standard)
  machine
}

fn chosen(take machine: Machine, option: Size) -> Machine {
  machine.choose(option)
  machine
}

fn passed(take machine: Machine, seen: Event) -> Machine {
  machine.pass(seen)
  machine
}
