// Searches the runs of a text for one that reproduces an observation.
import ./attempt { Attempt, can_reproduce, leg_moves, leg_of }
import ./frontier { Frontier, Preference }
import ./progress { Lead, Progress }
import ./trial { Trial }

pub type Budget = Int where it >= 0, "can't be negative"

pub type Verdict =
  | permitted(choices: List<Size>)
  | not_permitted(furthest: Trail, expected: List<Text>)
  | out_of_budget(furthest: Trail)
  | mistaken(Trail)  // No run matched, but this one couldn't be finished.

// An attempt that didn't reproduce the observation, and the choices that it made.
pub data Trail { attempt: Attempt, choices: List<Size> }

// The oldest branches get one part in this many of the budget, and the leader gets the rest.
const oldest_share = 4

pub fn decide(trial: Trial, budget: Budget) -> Verdict {
  // An observation is permitted only with a run that reproduces it exactly.
  claim if result is :permitted(choices) { trial.is_reproduced_by(choices) }

  // Whatever the budget, an observation that some run reproduces is never refused.
  claim if result is :not_permitted(_, _) {
    every options: List<Size> { not can_reproduce(trial, Attempt.first(trial), options) }
  }

  first = Attempt.first(trial)
  var frontier = Frontier(first), progress = Progress(first), mistake: Lead? = none
  var spent = 0, spent_on_oldest = 0
  loop {
    invariant frontier.attempts.has(first)
    invariant every fork in 0..frontier.attempts.size {
      every option in 0..frontier.tried(fork) {
        stays_within(trial, frontier.attempts, frontier.attempts.key_at(fork), option)
      }
    }

    preference: Preference = if spent_on_oldest < spent / oldest_share { :oldest } else { :leader }
    branch = frontier.next(preference) else break
    paused = frontier.attempts.key_at(branch.fork)
    leg = paused.follow(trial, branch.option)
    if leg.cost > budget - spent {
      // Report only as much of this leg as the budget covers.
      part = paused.follow(trial, branch.option, min(budget - spent, leg_moves))
      progress.reach(trial.standard, part.attempt, branch)
      return :out_of_budget(trail(frontier, progress.furthest))
    }

    spent += leg.cost
    if preference is :oldest { spent_on_oldest += leg.cost }
    progress.reach(trial.standard, leg.attempt, branch)
    match leg.stop {
      :paused => frontier.add(leg.attempt, branch)
      :diverged => progress.diverge(trial.standard, leg.attempt, branch)
      :mistaken => if mistake is none { mistake = Lead { attempt: leg.attempt, origin: branch } }
      :reproduced => return permit(trial, frontier.choices(branch))
    }
  }

  if mistake is some(lead) { return :mistaken(trail(frontier, lead)) }
  prove every options: List<Size> { not can_reproduce(trial, first, options) } by {
    no_way_out(trial, frontier.attempts, first, options)
  }

  :not_permitted(trail(frontier, progress.best_failure()), progress.expected.keys().sorted())
}

fn permit(trial: Trial, take choices: List<Size>) -> Verdict {
  if not trial.is_reproduced_by(choices) { panic("the run that was found doesn't replay") }
  :permitted(choices)
}

fn trail(frontier: Frontier, lead: Lead) -> Trail {
  Trail { attempt: lead.attempt, choices: frontier.choices(lead.origin) }
}

// Whether an option either fails, or leads to one of the `known` attempts.
spec fn stays_within(trial: Trial, known: Set<Attempt>, attempt: Attempt, option: Size) -> Bool {
  leg = leg_of(trial, attempt, option) else return true
  if leg.stop is :paused { known.has(leg.attempt) } else { leg.stop is not :reproduced }
}

// If every option of every known attempt stays within them, none of them leads to a match.
proof fn no_way_out(trial: Trial, known: Set<Attempt>, attempt: Attempt, options: [Size]) {
  require known.has(attempt)
  require every fork in 0..known.size {
    every option in 0..known.key_at(fork).option_count() {
      stays_within(trial, known, known.key_at(fork), option)
    }
  }

  claim not can_reproduce(trial, attempt, options)

  if options.first() is some(option) and option < attempt.option_count() {
    if leg_of(trial, attempt, option) is some(leg) and leg.stop is :paused {
      no_way_out(trial, known, leg.attempt, options[1..])
    }
  }
}
