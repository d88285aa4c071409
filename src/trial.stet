// A text together with an observation to judge, and what it means for a run to reproduce that.
import ./machine { Decision, Machine }
import ./observation { Event, Observation }
import ./prices { Prices }
import ./reachability { can_reproduce, step_back }
import ./standard { Place, Standard }

// `start` is about to run the algorithm that the observation names.
pub type Trial {
  pub readonly standard: Standard,
  pub readonly observation: Observation,
  pub readonly start: Machine,
  pub readonly prices: Prices,
}

// How many of the observation's events a run reproduced. It isn't finished if it stopped short.
pub data Run { matched: Size = 0, is_finished: Bool = false }

// What a run has just done, or is about to do. A line isn't copied here, since it may be very
// large.
pub type Entry =
  | about_to_advance
  | step(Place)
  | choice(Place, Decision)
  | about_to_pass_line
  | passed_line

pub fn Trial.new(take standard: Standard, take observation: Observation) -> Trial {
  id = standard.resolve(observation.start.algorithm, observation.start.arguments.size)
  start = Machine(standard, standard.algorithms[id], observation.start.arguments)
  prices = Prices(standard)
  Trial { standard, observation, start, prices }
}

// Returns the same trial, but for what was seen after the `run` line.
pub fn Trial.with_events(take self, take events: List<Event>) -> Trial {
  @observation.events = events
  self
}

// This is the meaning of "permitted". It runs the text afresh and compares the whole run, so it
// takes nothing on trust from the search.
pub fn Trial.is_reproduced_by(self, choices: [Size]) -> Bool {
  claim if result { can_reproduce(self, @start, 0) }

  // No line is missing or left over, whatever `?`s the others have.
  claim if result { Machine.pass.calls.size == @observation.events.size }

  @is_whole(@replay(choices, @observation.events.size, none, (_, _) => {}))
}

// Whether a run reproduced every line, and was then over.
pub fn Trial.is_whole(self, run: Run) -> Bool {
  run.is_finished and run.matched == @observation.events.size
}

// Runs the text with these choices for up to `event_count` events, and gives its callbacks the
// observed replies. The run stops short if it needs another choice or event, if it does something
// that wasn't observed, or once it has used them all and come to the state `until`, which is how to
// replay part of a run that never ends. `watch` sees the machine at each entry, and can't change
// the run, but may fail to give it up.
pub fn Trial.replay<E>(
  self,
  choices: [Size],
  event_count: Size,
  until: Machine?,
  watch: fn(Entry, Machine) fails E,
) -> Run {
  claim if succeeds and result.matched == @observation.events.size and result.is_finished {
    can_reproduce(self, @start, 0)
  }

  // Each line of the run is set against the next of the observation, and has to fit it.
  claim if succeeds { result.matched == Machine.pass.calls.size }
  claim before Machine.pass(paused, line) {
    @observation.events.get(Machine.pass.calls.size) == line and paused.fits(line)
  }

  var machine = copy @start, run = Run {}, chosen = 0
  loop {
    invariant run.matched == Machine.pass.calls.size
    invariant if can_reproduce(self, machine, run.matched) { can_reproduce(self, @start, 0) }

    if chosen == choices.size and run.matched == event_count and until == machine { return run }
    proof step_back(self, machine, run.matched)
    match machine.status {
      :ready => {
        watch(:about_to_advance, machine)
        if machine.advance(@standard) is some(place) { watch(:step(place), machine) }
      }
      :choosing(_) => {
        option = choices.get(chosen) else return run
        chosen += 1
        place = machine.at
        decision = machine.choose(option)
        watch(:choice(place, decision), machine)
      }
      :calling(_, _) | :announcing(_) => {
        if run.matched == event_count { return run }
        seen = @observation.events[run.matched]
        if not machine.fits(seen) { return run }
        watch(:about_to_pass_line, machine)
        machine.pass(seen)
        watch(:passed_line, machine)
        run.matched += 1
      }
      :finished => return Run { ..run, is_finished: true }
      :mistaken(_) => return run
    }
  }
}
