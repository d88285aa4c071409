// Checks a run that made guesses about unrecorded replies. It puts a real value in place of each,
// and replays that observation, in which there's nothing left to guess.
import ./knowledge { Knowledge }
import ./observation { Event }
import ./queues { Source }
import ./strings { String }
import ./trial { Trial }
import ./values { Hole, Value }

// An observation's events with every reply recorded, and the choices that should reproduce them.
pub data Witness { events: List<Event>, choices: List<Size> }

// A choice that the text grants. Sources are numbered in their order, which depends on their
// values.
type Choice = option(Size) | source(Value, among: List<Source>)

type Examples { by_hole: Map<Hole, Value> = Map() }

// Whether choices that pass the replay also do with a real value for each `?` in a reply.
pub fn is_confirmed(trial: Trial, choices: [Size]) -> Bool {
  observed = trial.observation.events
  if not observed.any(event => event.has_unknown_reply()) { return true }
  witness = find(trial, choices)
  fills_in(witness.events, observed)
    and trial.with_events(witness.events).is_reproduced_by(witness.choices)
}

// Whether the events are the observed ones, but for a value in place of each `?` in a reply.
fn fills_in(events: [Event], observed: [Event]) -> Bool {
  if events.size != observed.size { return false }
  for at, event in events {
    is_alike = if event is :call(call, reply) and observed[at] is :call(seen, seen_reply) {
      call == seen and reply.could_be(seen_reply)
    } else {
      event == observed[at]
    }

    if not is_alike or event.has_unknown_reply() { return false }
  }

  true
}

pub fn find(trial: Trial, choices: [Size]) -> Witness {
  var stages = List<Frozen<Knowledge>>(), granted = List<Choice>(), chosen = 0
  _ = trial.replay(choices, trial.observation.events.size, none, (entry, machine) => {
    if entry is :step(_) { return }
    if stages.last() != machine.variables.known { stages.push(machine.variables.known) }
    :choice(_, decision) = entry else return
    match decision {
      :guess => {}
      :next_task(source, _) => granted.push(:source(source, machine.queues.sources()))
      else => granted.push(:option(choices[chosen]))
    }

    chosen += 1
  })

  // A run forgets a hole only if it has a value to spare, so the last to be forgotten go first.
  var examples = Examples {}
  for known in reverse stages { examples.extend(known.value) }
  Witness {
    events: trial.observation.events.map(event => examples.completing(event)),
    choices: granted.map(choice => examples.option(choice)),
  }
}

// Gives a value to each hole that something is known of, unless it has one.
fn Examples.extend(edit self, known: Knowledge) {
  holes = known.holes().filter(hole => not @by_hole.has(hole))
  for hole in holes {
    if known.fact(hole) is not :exactly(_) { @pick(known, hole) }
  }

  for hole in holes { @by_hole[hole] = @filled(known.resolved(hole.value())) }
}

// Each difference rules out one value at most.
fn Examples.pick(edit self, known: Knowledge, hole: Hole) {
  for count in 0..=known.differences.size {
    @by_hole[hole] = if known.fact(hole) is :number(range) {
      :number(range.low + count)
    } else {
      :string(String("{count}"))
    }

    is_free = known.differences.all(pair => {
      @filled(known.resolved(pair.left)) != @filled(known.resolved(pair.right))
    })

    if is_free { return }
  }
}

fn Examples.filled(self, value: Value) -> Value {
  match value {
    :unknown(unknown) if @by_hole.get(unknown.hole) is some(example) => unknown.given(example)
    :list(items) => :list(items.map(item => @filled(item)))
    else => value
  }
}

// Any value will do for a hole that nothing was assumed of.
fn Examples.completing(edit self, event: Event) -> Event {
  :call(call, reply) = event else return event
  var holes = Set<Hole>()
  Knowledge().add_holes(reply.value(), edit holes)
  for hole in holes { _ = @by_hole.get_or_insert(hole, :undefined) }
  :call(call, reply.map(value => @filled(value)))
}

fn Examples.option(self, choice: Choice) -> Size {
  match choice {
    :option(option) => option
    :source(name, others) =>
      others.count(other => Source(@filled(other.value())) < Source(@filled(name)))
  }
}
