// What the attempts that failed can tell a tester.
import ./attempt { Attempt }
import ./frontier { Branch }
import ./standard { Standard }
import ./values { Call, Hole, Notice }

// An attempt, and the last branch that it took.
pub data Lead { attempt: Attempt, origin: Branch? }

// What an attempt did in place of the line that was observed.
type Expectation = call(Call) | notice(Notice) | nothing_more

// How far an attempt got. `lines` has the line of each step on its path. The outermost algorithm's
// step counts first, so the order of a text's algorithms doesn't matter.
data Position { matched: Size, lines: List<Int> }

Position is Ordered

// The position is kept, since finding it again would cost every other attempt this one's depth.
data Best { lead: Lead, position: Position }

// Of the attempts that reproduced as many events as `furthest` and then diverged, `diverged` is the
// furthest, and `expected` has what they did next. That stops growing once it has more than a
// report shows.
pub type Progress { furthest: Best, diverged: Best? = none, expected: Set<Expectation> = Set() }

pub const shown_expectations = 10

// Lines that differ only in which `?` they have would be printed alike, so in an expectation each
// `?` is marked with this one hole.
const any_hole = Hole { line: 0 }

// The first attempt hasn't run a step yet, so any leg is further.
pub fn Progress.new(first: Attempt) -> Progress {
  lead = Lead { attempt: first, origin: none }
  Progress { furthest: Best { lead, position: Position { matched: 0, lines: [] } } }
}

// Records where an attempt has got to.
pub fn Progress.reach(edit self, standard: Standard, attempt: Attempt, origin: Branch) {
  if attempt.matched > @furthest.position.matched {
    @diverged = none
    @expected.clear()
  }

  position = Position(standard, attempt)
  if position > @furthest.position {
    @furthest = Best { lead: Lead { attempt, origin }, position }
  }
}

// Records that an attempt, which has been passed to `reach`, did something that wasn't observed.
pub fn Progress.diverge(edit self, standard: Standard, attempt: Attempt, origin: Branch) {
  if attempt.matched < @furthest.position.matched { return }
  position = Position(standard, attempt)
  if @diverged.map(best => position > best.position) else true {
    @diverged = Best { lead: Lead { attempt, origin }, position }
  }

  if @expected.size > shown_expectations { return }

  match attempt.machine.status {
    :calling(call, _) => @expected.add(:call(call.map(value => any_hole.marking(value))))
    :announcing(notice) => @expected.add(:notice(notice.map(value => any_hole.marking(value))))
    :finished => @expected.add(:nothing_more)
    :ready | :choosing(_) | :mistaken(_) => panic("an attempt diverges by a line, or by finishing")
  }
}

pub fn Progress.best(self) -> Lead { @furthest.lead }

// Where an attempt diverged says more than where it paused on the way. But if the best attempts all
// loop forever, none of them diverged.
pub fn Progress.best_failure(self) -> Lead { @diverged?.lead else @furthest.lead }

// These are written only now, since that's slow and many attempts may do the same thing.
pub fn Progress.expected_lines(self) -> List<Text> {
  var lines = @expected.map(expectation => match expectation {
    :call(call) => call.written()
    :notice(notice) => notice.written()
    :nothing_more => "nothing more"
  })

  lines.sort()
  lines
}

fn Position.new(standard: Standard, attempt: Attempt) -> Position {
  machine = attempt.machine
  var lines = machine.path().map(place => standard.step(place).line)

  // A run that ended at a `Run` step is past every step of the algorithm that it ran.
  if machine.status is :announcing(_) | :finished
      and standard.step(machine.at).action is :run(_, _, _) {
    lines.push(Int.max_value())
  }

  Position { matched: attempt.matched, lines }
}
