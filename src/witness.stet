// Checks a run that made guesses about unrecorded replies. It puts a real value in place of each,
// and replays that observation, in which there's nothing left to guess.
import ./knowledge { Fact, Knowledge }
import ./observation { Event }
import ./prices { CheckLimit }
import ./queues { Source }
import ./strings { String }
import ./trial { Trial }
import ./values { Hole, Value }

// An observation's events with every reply recorded, and the choices that should reproduce them.
pub data Witness { events: List<Event>, choices: List<Size> }

// A choice that the text grants. Sources are numbered in their order, which depends on their
// values.
type Choice = option(Size) | source(Value, among: List<Source>)

// The real value that has been picked for each hole.
type Examples { by_hole: Map<Hole, Value> = Map() }

// Two values that have to differ, neither of which is a list. For two lists, one item will do.
data Gap { left: Value, right: Value }

// Whether choices that pass the replay also do with a real value for each `?` in a reply. This
// fails with TooCostly if the budget doesn't cover finding out.
pub fn confirms(trial: Trial, choices: [Size], budget: Int) -> Bool {
  observed = trial.observation.events
  if not observed.any(event => event.has_unknown_reply()) { return true }
  var limit = CheckLimit(budget)
  witness = find(trial, choices, edit limit)
  if not fills_in(witness.events, observed) { return false }
  recorded = trial.with_events(witness.events)
  run = recorded.replay(witness.choices, observed.size, none, (entry, machine) => {
    if entry is :about_to_advance { limit.charge_advance(trial.prices, machine) }
  })

  recorded.is_whole(run)
}

// Whether the events are the observed ones, but for a value in place of each `?` in a reply.
fn fills_in(events: [Event], observed: [Event]) -> Bool {
  if events.size != observed.size { return false }
  for at, event in events {
    is_alike = if event is :call(call, reply) and observed[at] is :call(seen, seen_reply) {
      call == seen and reply.could_be(seen_reply)
    } else {
      event == observed[at]
    }

    if not is_alike or event.has_unknown_reply() { return false }
  }

  true
}

// Picks a value for each `?` in a reply, to meet all that the run with these choices assumed of it.
pub fn find(trial: Trial, choices: [Size], edit limit: CheckLimit) -> Witness {
  var stages = List<Frozen<Knowledge>>(), granted = List<Choice>(), chosen = 0
  _ = trial.replay(choices, trial.observation.events.size, none, (entry, machine) => {
    if entry is not :choice(_, _) | :passed_line { return }
    if stages.last() != machine.variables.known { stages.push(machine.variables.known) }
    :choice(_, decision) = entry else return
    match decision {
      :guess => {}
      :next_task(source, _) => granted.push(:source(source, machine.queues.sources()))
      else => granted.push(:option(choices[chosen]))
    }

    chosen += 1
  })

  // A run forgets a hole only if it has a value to spare, so the last to be forgotten go first.
  var examples = Examples {}
  for known in reverse stages { examples.extend(known.value, edit limit) }
  Witness {
    events: trial.observation.events.map(event => examples.completing(event)),
    choices: granted.map(choice => examples.option(choice)),
  }
}

// Gives a value to each hole that something is known of, unless it has one.
fn Examples.extend(edit self, known: Knowledge, edit limit: CheckLimit) {
  holes = known.mentioned_holes().filter(hole => not @by_hole.has(hole))
  var gaps = Map<Hole, List<Gap>>()
  for pair in known.differences {
    if not holes.has_any(known.open_dependencies(pair)) { continue }
    gap = @first_gap(known.resolved(pair.left), known.resolved(pair.right)) else continue
    for side in [gap.left, gap.right] {
      if side is :unknown(unknown) { gaps.get_or_insert(unknown.hole, []).push(gap) }
    }
  }

  for hole in holes {
    fact = known.fact(hole)
    if fact is not :exactly(_) { @pick(hole, fact, gaps.get(hole) else []) }
  }

  for hole in holes {
    example = @filled(known.resolved(hole.value()))
    limit.charge_example(example)
    @by_hole[hole] = example
  }
}

// Returns the first place in which two values aren't the same yet, or none if their shapes keep
// them apart. No example that's picked is a list.
fn Examples.first_gap(self, left: Value, right: Value) -> Gap? {
  (first, second) = (@items(left), @items(right))
  if first is none and second is none {
    gap = Gap { left: @filled(left), right: @filled(right) }
    return if gap.left == gap.right { none } else { gap }
  }

  (items, others) = (try first, try second)
  if items.size != others.size { return none }
  for at, item in items {
    if @first_gap(item, others[at]) is some(gap) { return gap }
  }

  none
}

// Returns the items of a list, or of a `?` whose example is one.
fn Examples.items(self, value: Value) -> [Value]? {
  if value is :unknown(unknown) { return @items(try @by_hole.get(unknown.hole)) }
  if value is :list(items) { items } else { none }
}

// Each gap rules out one value at most.
fn Examples.pick(edit self, hole: Hole, fact: Fact, gaps: [Gap]) {
  for count in 0..=gaps.size {
    @by_hole[hole] = if fact is :number(range) {
      :number(range.low + count)
    } else {
      :string(String("{count}"))
    }

    if gaps.all(gap => @filled(gap.left) != @filled(gap.right)) { return }
  }
}

fn Examples.filled(self, value: Value) -> Value {
  match value {
    :unknown(unknown) if @by_hole.get(unknown.hole) is some(example) => unknown.given(example)
    :list(items) => :list(items.map(item => @filled(item)))
    else => value
  }
}

// Any value will do for a hole that nothing was assumed of.
fn Examples.completing(edit self, event: Event) -> Event {
  :call(call, reply) = event else return event
  for hole in reply.value().holes() { _ = @by_hole.get_or_insert(hole, :undefined) }
  :call(call, reply.map(value => @filled(value)))
}

fn Examples.option(self, choice: Choice) -> Size {
  match choice {
    :option(option) => option
    :source(name, others) =>
      others.count(other => Source(@filled(other.value())) < Source(@filled(name)))
  }
}
