// Words a verdict for the tester.
import printf
import ./machine { Decision, Machine }
import ./observation { Event }
import ./progress { shown_expectations }
import ./search { Budget, Trail, Verdict }
import ./standard { Place }
import ./trial { Trial }

// A runaway recursion would fill the screen with the steps that led to it.
const shown_depth = 20

const no_choices = "It made no choices."

// `lines` has the observation's line number for each event.
pub data Reporter { trial: Trial, lines: List<Int>, budget: Budget, shows_every_step: Bool }

pub fn Reporter.report(self, verdict: Verdict) -> Text {
  var out = List<Text>()
  match verdict {
    :permitted(choices) => {
      out.push("Permitted: a run of the text reproduces the observation exactly.")
      @add_run(edit out, choices, @trial.observation.events.size, none)
    }
    :not_permitted(furthest, expected) => {
      @add_difference(edit out, furthest.attempt.matched, expected)
      @add_trail(edit out, "The furthest attempt", furthest)
    }
    :out_of_budget(furthest) => {
      out.push("Undecided: the budget of {@budget} ran out. A larger --budget may settle it.")
      @add_trail(edit out, "The furthest attempt", furthest)
    }
    :mistaken(stuck) => {
      :mistaken(message) = stuck.attempt.machine.status else panic("the attempt met a mistake")
      out.push("Undecided: the text has a mistake, so not every run could be tried: {message}.")
      @add_trail(edit out, "The attempt that met it", stuck)
    }
  }

  out.map(line => printf.replace_control_chars(line) + "\n").join("")
}

fn Reporter.add_difference(self, edit out: List<Text>, matched: Size, expected: [Text]) {
  if @trial.observation.events.get(matched) is some(event) {
    out.push(
      "Not permitted: no run of the text gets past line {@lines[matched]} of the observation."
    )
    out.push("  observed: {event.written()}")
  } else {
    out.push("Not permitted: no run of the text stops where the observation does.")
    out.push("  observed: nothing more")
  }

  if expected.is_empty() {
    out.push("  expected: nothing more, since the text loops forever")
  }

  for index, line in expected.first_items(shown_expectations) {
    out.push(if index == 0 { "  expected: {line}" } else { "        or: {line}" })
  }

  if expected.size > shown_expectations { out.push("        or others") }
}

fn Reporter.add_trail(self, edit out: List<Text>, subject: Str, trail: Trail) {
  machine = trail.attempt.machine
  events = @trial.observation.events
  reproduced = callback_count(events[..trail.attempt.matched]).with_commas()
  callbacks = callback_count(events).with_noun("callback", "callbacks")
  out.push("")
  out.push("{subject} reproduced {reproduced} of {callbacks}, and reached")
  path = machine.path().reversed()
  for depth, place in path.first_items(shown_depth) {
    out.push(if depth == 0 { "  {@quote(place)}" } else { "  within {@quote(place)}" })
  }

  if path.size > shown_depth { out.push("  within {path.size - shown_depth} more") }
  @add_run(edit out, trail.choices, trail.attempt.matched, machine)
}

fn callback_count(events: [Event]) -> Int { events.count(event => event is :call(_, _)) }

// Replays the choices, so that what's printed is what they really do.
fn Reporter.add_run(self, edit out: List<Text>, choices: [Size], matched: Size, until: Machine?) {
  out.push("")
  if choices.is_empty() and not @shows_every_step { return out.push(no_choices) }
  heading = out.size
  out.push(if @shows_every_step { "Its steps:" } else { "Its choices:" })
  var event_count = 0, line: Event? = none
  _ = @trial.replay(choices, matched, until, (entry, machine) => {
    match entry {
      :about_to_advance => {}
      :step(place) => if @shows_every_step and not @trial.standard.step(place).is_inline {
        out.push("  {@quote(place)}")
      }
      :choice(place, decision) => {
        description = @describe(place, decision) else return
        lead = if @shows_every_step { "  choice" } else { @moment(event_count) }
        out.push("  {lead}: {description}")
      }
      :about_to_pass_line => if @shows_every_step {
        line = machine.line(@trial.observation.events[event_count])
      }
      :passed_line => {
        // A line is shown only now, since passing it may have settled its `?`s.
        if line.take() is some(event) {
          shown = event.map(value => machine.variables.known.resolved(value))
          @add_event(edit out, shown, event_count)
        }

        event_count += 1
      }
    }
  })

  if heading == out.size - 1 and not @shows_every_step { out[heading] = no_choices }
}

// Says where a run is in the observation, once it has reproduced this many events.
fn Reporter.moment(self, matched: Size) -> Text {
  if @lines.get(matched) is some(next) {
    "before line {next}"
  } else {
    "after line {@lines[matched - 1]}"
  }
}

fn Reporter.add_event(self, edit out: List<Text>, event: Event, index: Size) {
  // An ending needs a place in a trace only if other lines follow it, or to show what a `?` was.
  is_recorded_ending =
    @trial.observation.events[index] is :notice(:ending(seen)) and not seen.value().has_unknown()
  if is_recorded_ending and index == @lines.size - 1 { return }
  reply = if event is :call(_, outcome) { " {outcome.written()}" } else { "" }
  out.push("    line {@lines[index]}: {event.written()}{reply}")
}

// A guess about a `?` isn't one of the text's freedoms, so it's left out.
fn Reporter.describe(self, place: Place, decision: Decision) -> Text? {
  match decision {
    :perform => "performed {@quote(place)}"
    :skip => "skipped {@quote(place)}"
    :pick(alternative) => "picked {@quote(alternative)}"
    :next_step(next) => "went next to {@quote(next)}"
    :next_item(item) => "went next to {item.written()} in {@quote(place)}"
    :next_task(source, origin) => "ran the task on {source.written()} from {@quote(origin)}"
    :guess => none
  }
}

fn Reporter.quote(self, place: Place) -> Text {
  step = @trial.standard.step(place)
  "step {step.number} of \"{@trial.standard.algorithms[step.algorithm].name}\": {step.wording}"
}
