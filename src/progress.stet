// What the attempts that failed can tell a tester.
import ./attempt { Attempt }
import ./frontier { Branch }
import ./standard { Standard }
import ./values { Call, Outcome }

// An attempt, and the last branch that it took.
pub data Lead { attempt: Attempt, origin: Branch? }

// What an attempt did in place of the line that was observed.
type Expectation = call(Call) | ending(Outcome)

// Of the attempts that reproduced as many events as `furthest` and then diverged, `diverged` is the
// furthest, and `expected` has what they did next. That stops growing once it has more than a
// report shows.
pub type Progress {
  pub readonly furthest: Lead,
  diverged: Lead? = none,
  expected: Set<Expectation> = Set(),
}

pub const shown_expectations = 10

pub fn Progress.new(first: Attempt) -> Progress {
  Progress { furthest: Lead { attempt: first, origin: none } }
}

// Records where an attempt has got to.
pub fn Progress.reach(edit self, standard: Standard, attempt: Attempt, origin: Branch) {
  if attempt.matched > @furthest.attempt.matched {
    @diverged = none
    @expected.clear()
  }

  // The first attempt is at step 1 without having run it, so any leg is further.
  if @furthest.origin is none or is_further(standard, attempt, @furthest.attempt) {
    @furthest = Lead { attempt, origin }
  }
}

// Records that an attempt, which has been passed to `reach`, did something that wasn't observed.
pub fn Progress.diverge(edit self, standard: Standard, attempt: Attempt, origin: Branch) {
  if attempt.matched < @furthest.attempt.matched { return }
  if @diverged.map(lead => is_further(standard, attempt, lead.attempt)) else true {
    @diverged = Lead { attempt, origin }
  }

  if @expected.size > shown_expectations { return }
  match attempt.machine.status {
    :calling(call, _) => @expected.add(:call(call))
    :finished(outcome) => @expected.add(:ending(outcome))
    :ready | :choosing(_) | :mistaken(_) => panic("an attempt diverges by a call or by its ending")
  }
}

// Where an attempt diverged says more than where it paused on the way. But if the best attempts all
// loop forever, none of them diverged.
pub fn Progress.best_failure(self) -> Lead { @diverged else @furthest }

// These are written only now, since that's slow and many attempts may do the same thing.
pub fn Progress.expected_lines(self) -> List<Text> {
  var lines = @expected.map(expectation => match expectation {
    :call(call) => call.written()
    :ending(outcome) => outcome.written()
  })

  lines.sort()
  lines
}

fn is_further(standard: Standard, attempt: Attempt, other: Attempt) -> Bool {
  if attempt.matched != other.matched { return attempt.matched > other.matched }
  path_lines(standard, attempt) > path_lines(standard, other)
}

// The outermost algorithm's step counts first, so the order of a text's algorithms doesn't matter.
fn path_lines(standard: Standard, attempt: Attempt) -> List<Int> {
  machine = attempt.machine
  var lines = machine.path().map(place => standard.step(place).line)

  // A run that ended at a `Run` step is past every step of the algorithm that it ran.
  if machine.status is :finished(_) and standard.step(machine.at).action is :run(_, _, _) {
    lines.push(Int.max_value())
  }

  lines
}
