// Searches the runs of a text for one that reproduces an observation.
import ./attempt { Attempt, gets_closer, is_dead_end }
import ./frontier { Frontier }
import ./prices { TooCostly }
import ./progress { Lead, Progress }
import ./reachability { Moves, can_reproduce }
import ./schedule { Schedule }
import ./trial { Trial }
import ./witness

pub type Budget = Int where it >= 0, "can't be negative"

pub type Verdict =
  | permitted(choices: List<Size>)
  | not_permitted(furthest: Trail, expected: List<Text>)
  | out_of_budget(furthest: Trail)
  | mistaken(Trail)  // No run matched, but this one couldn't be finished.

// An attempt that didn't reproduce the observation, and the choices that it made.
pub data Trail { attempt: Attempt, choices: List<Size> }

pub fn decide(trial: Trial, budget: Budget) -> Verdict {
  // An observation is permitted only with a run that reproduces it exactly.
  claim if result is :permitted(choices) { trial.is_reproduced_by(choices) }

  // That takes a real value for each reply that wasn't recorded.
  claim if result is :permitted(choices) { witness.confirms(trial, choices, budget) returns true }

  // Whatever the budget, an observation that any choices reproduce is never refused, and never
  // hidden by a mistake on another run.
  claim if result is :not_permitted(_, _) | :mistaken(_) {
    every choices: List<Size> {
      if trial.is_reproduced_by(choices) returns is_match { not is_match }
    }
  }

  // The search makes no more moves than the budget, over all attempts, and no leg is free.
  claim Attempt.move.calls.size <= budget and Attempt.follow.calls.size <= budget + 1

  // Each leg is allowed just what's left, and the search is out of budget just if one needs more,
  // or if the run that it found costs too much to check with real values.
  claim before Attempt.follow(_, _, _, allowance) { allowance == budget - cost_of_legs() }
  claim (result is :out_of_budget(_))
    == (cost_of_legs() > budget or witness.confirms failed TooCostly(_))

  first = Attempt.first(trial)
  var frontier = Frontier(first), progress = Progress(first), mistake: Lead? = none
  var spent = 0, schedule = Schedule()
  loop {
    invariant spent == cost_of_legs() and Attempt.move.calls.size <= spent <= budget
    invariant Attempt.follow.calls.size <= spent
    invariant frontier.attempts.has(first)
    invariant every fork in 0..frontier.attempts.size {
      every option in 0..frontier.tried(fork) {
        stays_within(trial, frontier.attempts, frontier.attempts.key_at(fork), option)
      }
    }

    preference = schedule.next()
    branch = frontier.next(preference) else break
    paused = frontier.attempts.key_at(branch.fork)
    leg = paused.follow(trial, branch.option, budget - spent)
    progress.reach(trial.standard, leg.attempt, branch)
    if leg.cost > budget - spent { return :out_of_budget(trail(frontier, progress.best())) }
    spent += leg.cost
    schedule.record(preference, leg.cost, frontier.silence(branch.fork))
    match leg.stop {
      :paused => frontier.add(leg.attempt, branch)
      :diverged => progress.diverge(trial.standard, leg.attempt, branch)
      :mistaken => if mistake is none { mistake = Lead { attempt: leg.attempt, origin: branch } }
      :reproduced => {
        return permit(trial, frontier.choices(branch), budget) catch TooCostly(_) {
          :out_of_budget(trail(frontier, progress.best()))
        }
      }
    }
  }

  prove every moves: Moves { not first.reproduces_within(trial, moves.count) } by {
    no_way_out(trial, frontier.attempts, moves)
  }

  prove not can_reproduce(trial, trial.start, 0)
  if mistake is some(lead) { return :mistaken(trail(frontier, lead)) }
  :not_permitted(trail(frontier, progress.best_failure()), progress.expected_lines())
}

// The search isn't trusted, so the run that it found is checked afresh.
fn permit(trial: Trial, take choices: List<Size>, budget: Budget) -> Verdict {
  if not trial.is_reproduced_by(choices) { panic("the run that was found doesn't replay") }
  if not witness.confirms(trial, choices, budget) { panic("no values fit the run that was found") }
  :permitted(choices)
}

fn trail(frontier: Frontier, lead: Lead) -> Trail {
  Trail { attempt: lead.attempt, choices: frontier.choices(lead.origin) }
}

spec fn cost_of_legs() -> Int { Attempt.follow.calls.sum(call => call.result?.cost else 0) }

// Whether an option either fails, or leads to one of the `known` attempts.
spec fn stays_within(trial: Trial, known: Set<Attempt>, attempt: Attempt, option: Size) -> Bool {
  is_dead_end(trial, attempt, option)
    or any next in known { gets_closer(trial, attempt, option, next) }
}

// If every option of every known attempt stays within them, none of them leads to a match.
proof fn no_way_out(trial: Trial, known: Set<Attempt>, moves: Moves) {
  require every fork in 0..known.size {
    every option in 0..known.key_at(fork).option_count() {
      stays_within(trial, known, known.key_at(fork), option)
    }
  }

  decreases max(moves.count, 0)

  claim every attempt in known { not attempt.reproduces_within(trial, moves.count) } by {
    if moves.count > 0 {
      no_way_out(trial, known, Moves { count: moves.count - 1 })
      is_offered(trial, attempt, moves.count)
    }
  }
}

// A run that matches takes one of the options that the search is offered.
proof fn is_offered(trial: Trial, attempt: Attempt, moves: Int) {
  claim if attempt.reproduces_within(trial, moves) {
    any option in 0..attempt.option_count() { attempt.reproduces_by(trial, option, moves) }
  }
}
