// Compares what the program reports with the model, on random texts and observations.
import random { Rng }
import ./helpers { report_of, trial_of }
import ./model { Exchange, Model, Script, Seen, World, first_line, punctuation, stands_for }
import ./model_formulas { Datum, draw_datum }
import ./model_samples { Features, Sample, draw_sample }
import ./prices { CheckLimit }
import ./search { Verdict }
import ./trial { Trial }
import ./values { Value }
import ./witness { Witness }

// A run is cut short once it has this many lines besides its ending.
const max_lines = 6

// Grows an observation a line at a time, from the lines that the model allows next.
fn draw_run(edit rng: Rng, sample: Sample, uses_replies: Bool) -> Seen {
  var seen = Seen {}
  loop {
    allowed = next_lines(Model { sample, seen }.ends(), seen.exchanges.size)
    line = rng.choice(allowed) else break
    is_full = seen.exchanges.count(exchange => not exchange.is_ending()) == max_lines
    if is_full and not Exchange { line }.is_ending() { break }
    var exchange = draw_exchange(edit rng, line)
    if uses_replies and exchange.is_call() { exchange.value = draw_filling(edit rng, hole) }
    seen.exchanges.push(exchange)
  }

  if not seen.exchanges.any(exchange => exchange.is_ending()) {
    seen.exchanges.push(Exchange { line: "threw 0" })
  }

  seen
}

fn draw_exchange(edit rng: Rng, line: Str) -> Exchange {
  if not line.starts_with("call") { return Exchange { line } }
  Exchange { line, is_error: rng.chance(0.15), value: draw_datum(edit rng) }
}

// Returns a run, or a near miss.
fn draw_seen(edit rng: Rng, sample: Sample, uses_replies: Bool = false) -> Seen {
  var seen = draw_run(edit rng, sample, uses_replies)
  size = seen.exchanges.size
  at = rng.below(size)
  match rng.below(7) {
    0 => seen.exchanges.insert(at, draw_exchange(edit rng, "call \"{at % 2}\""))
    1 if not seen.exchanges[at].is_ending() => _ = seen.exchanges.remove(at)
    2 if at + 1 < size => seen.exchanges.swap(at, at + 1)
    3 => for edit exchange in seen.exchanges {
      if exchange.is_ending() { exchange.line = "threw 0" }
    }
    4 if not sample.queued.is_empty() => {
      seen.exchanges.insert(at + 1, Exchange { line: "reported {at % 2}" })
    }
    else => {}
  }

  seen
}

// Returns what the runs that reproduced this many lines did next.
fn next_lines(ends: [World], matched: Int) -> List<Text> {
  lines = ends.filter_map(end => {
    if end.matched == matched and end.completion is :diverged(line) { copy line } else { none }
  })

  Set.of(lines).into_list().sorted()
}

fn observation_for(model: Model) -> Text {
  var observed = "{first_line}\n"
  for exchange in model.seen.exchanges { observed.add("{exchange.prose()}\n") }
  observed
}

fn trial_for(model: Model) -> Trial { trial_of(model.sample.source, observation_for(model)) }

fn report_on(model: Model, is_trace: Bool, budget: Int = 1_000_000) -> Text {
  report_of(model.sample.source, observation_for(model), budget, is_trace)
}

// Checks the first paragraph of a refusal, which lists any 10 of the lines that were allowed.
fn check_difference(model: Model, paragraph: Str, matched: Int, allowed: [Text]) {
  lines = paragraph.lines()
  if model.seen.exchanges.get(matched) is some(observed) {
    expect lines[0]
      == "Not permitted: no run of the text gets past line {matched + 2} of the observation."
    expect lines[1] == "  observed: {observed.line}"
  } else {
    expect lines[0] == "Not permitted: no run of the text stops where the observation does."
    expect lines[1] == "  observed: nothing more"
  }

  listed = lines[2..].filter_map(line => copy line.cut_text(": ").1)
  if allowed.is_empty() {
    expect lines[2..] == ["  expected: nothing more, since the text loops forever"]
  } else if allowed.size <= 10 {
    expect listed == allowed and lines.size == 2 + allowed.size
  } else {
    expect Set.of(listed).size == 10 and Set.of(allowed).has_all(Set.of(listed))
    expect lines[12..] == ["        or others"]
  }
}

// The number of callbacks among the observation's first lines.
fn call_count(model: Model, matched: Int) -> Int {
  model.seen.exchanges[..matched].count(exchange => exchange.is_call())
}

// The paragraph that says where an attempt stopped.
fn position(model: Model, subject: Str, end: World) -> Text {
  callbacks = call_count(model, model.seen.exchanges.size).with_noun("callback", "callbacks")
  steps = end.path.reversed().map(line => model.sample.quotes[line]).join("\n  within ")
  "{subject} reproduced {call_count(model, end.matched)} of {callbacks}, and reached\n  {steps}"
}

// An attempt that was cut short may be anywhere, but each step that it's within has to have run the
// algorithm of the step above, and the last has to be one of "go", or queued.
fn check_nesting(model: Model, paragraph: Str) {
  steps = paragraph.lines()[1..].map(line => line.trim().trim_prefix("within "))
  for depth, step in steps {
    expect model.sample.quotes.has(step)
    if depth == steps.size - 1 {
      expect step.contains(`of "go":`) or model.sample.queued.has(step)
    } else {
      expect step.contains(`of "helper":`)
    }

    if depth > 0 { expect step.contains("helper with") }
  }
}

// Follows the choices as a report's last paragraph prints them, and returns where they lead.
fn follow(model: Model, paragraph: Str, is_trace: Bool) -> List<World> {
  lines = paragraph.lines().map(line => copy line)
  heading = if lines.size == 1 { "It made no choices." } else { "Its choices:" }
  expect lines[0] == if is_trace { "Its steps:" } else { heading }
  ends = Model { ..model, script: Script { lines: lines[1..], is_trace } }.ends()
  ends.filter(end => end.told == lines.size - 1)
}

// Whether one run got through a step that another stopped inside.
fn has_overtaken(end: World, other: World) -> Bool {
  end.has_returned and other.path.size > end.path.size and other.path[..end.path.size] == end.path
}

// What only a report on queued work says.
const queue_phrases: List<Text> = [
  "ran the task on",
  "after line",
  "expected: nothing more\n",
  "expected: reported",
  "stops where",
]

// Checks the report on one observation, and returns its kind.
fn check_report(model: Model, is_trace: Bool) -> Text {
  ends = model.ends()
  is_permitted = ends.any(end => end.completion is :reproduced)
  if not is_permitted and ends.any(end => end.completion is :runaway) { return "unknown" }
  paragraphs = report_on(model, is_trace).split_text("\n\n").list()
  followed = follow(model, paragraphs[paragraphs.size - 1], is_trace)
  if is_trace { expect followed.any(end => end.told > 0) }
  if is_permitted {
    expect paragraphs[0] == "Permitted: a run of the text reproduces the observation exactly."
    expect followed.any(end => end.completion is :reproduced)
    return "permitted"
  }

  if ends.any(end => end.completion is :mistaken) {
    expect paragraphs[0].starts_with("Undecided: the text has a mistake")
    expect followed.any(end => {
      end.completion is :mistaken
        and paragraphs[1] == position(model, "The attempt that met it", end)
    })

    return "mistaken"
  }

  matched = ends.map(end => end.matched).max() else panic("there's a run")
  check_difference(model, paragraphs[0], matched, next_lines(ends, matched))
  diverged = ends.filter(end => end.matched == matched and end.completion is :diverged(_))
  leaders = diverged.filter(end => not diverged.any(other => has_overtaken(other, end)))
  furthest = leaders.max_by(end => end.path[..]) else {
    // The best runs all loop forever, so they have no one step at which they stopped.
    expect paragraphs[1].starts_with(
      "The furthest attempt reproduced {call_count(model, matched)} of"
    )
    check_nesting(model, paragraphs[1])
    expect followed.any(end => end.matched == matched)
    return "endless"
  }

  expect paragraphs[1] == position(model, "The furthest attempt", furthest)
  expect followed.any(end => {
    end.completion is :diverged(_) and end.matched == matched and end.path == furthest.path
  })

  "refused"
}

// Draws a text for each seed, with that seed's features, and checks it in several rounds, of which
// every other asks for a trace. A check returns labels for what it met. Those are counted, so that
// a test can show that it tried enough of each kind.
fn tally<E>(
  check: fn(edit Rng, Sample, Bool) -> List<Text> fails E,
  seeds: Int,
  rounds: Int,
  features: fn(Int) -> Features,
) -> Map<Text, Int> {
  var counts = Map<Text, Int>()
  for seed in 0..seeds {
    var rng = random.new(u64(seed))
    sample = draw_sample(rng.next(), features(seed))
    for round in 0..rounds {
      for label in check(edit rng, sample, round % 2 == 1) { counts.increment(label) }
    }
  }

  counts
}

fn draw_model(edit rng: Rng, sample: Sample) -> Model {
  Model { sample, seen: draw_seen(edit rng, sample) }
}

fn check_plain(edit rng: Rng, sample: Sample, is_trace: Bool) -> List<Text> {
  [check_report(draw_model(edit rng, sample), is_trace)]
}

test "a report agrees with the model, and its choices lead to what it says" {
  set_time_limit(120s)
  counts = tally(check_plain, seeds: 2000, rounds: 8, features: _ => Features {})
  expect counts["permitted"] > 2000 and counts["refused"] > 2000 and counts["mistaken"] > 500
  expect counts["endless"] > 100 and counts["unknown"] < 500
}

fn check_recursive(edit rng: Rng, sample: Sample, is_trace: Bool) -> List<Text> {
  recurs = sample.quotes.any(quote => quote.contains(`"helper":`) and quote.contains("helper with"))
  if not recurs { return [] }
  model = draw_model(edit rng, sample)
  kind = check_report(model, is_trace)

  // To show that there's enough recursion, count only where some run stops inside one.
  if model.ends().any(end => end.path.size > 2) { [kind] } else { [] }
}

test "a report on a recursive text agrees with the model" {
  set_time_limit(120s)
  counts =
    tally(check_recursive, seeds: 5000, rounds: 4, features: _ => Features { is_recursive: true })
  expect counts["permitted"] > 100 and counts["refused"] > 50 and counts["mistaken"] > 100
}

fn check_queued(edit rng: Rng, sample: Sample, is_trace: Bool) -> List<Text> {
  model = draw_model(edit rng, sample)
  kind = check_report(model, is_trace)
  if kind == "unknown" { return [kind] }
  report = report_on(model, is_trace: false)
  [kind] + queue_phrases.filter(phrase => report.contains(phrase))
}

test "a report on a text that queues work agrees with the model" {
  set_time_limit(120s)
  counts = tally(check_queued, seeds: 2000, rounds: 4, features: seed => {
    Features { is_recursive: seed % 2 == 1, has_queues: true }
  })

  expect counts["permitted"] > 1500 and counts["refused"] > 2000 and counts["mistaken"] > 500
  expect counts["unknown"] < 500 and queue_phrases.all(phrase => counts[phrase] > 100)
}

// Puts `?` for some of a line's values, or for some items of its lists.
fn with_holes(edit rng: Rng, line: Str) -> Text {
  (_, some(values)) =
    line.cut_text(if line.starts_with("call") { " with " } else { " " }) else return line
  var text: Text = line[..line.size - values.size], rest = values
  while not rest.is_empty() {
    if rest.starts_with("[") and rng.chance(0.3) {
      text.add("?")
      rest = rest[rest.find_or_end(']') + 1..]
    } else {
      size = max(1, rest.find_in(punctuation) else rest.size)
      text.add(if not punctuation.has(rest[0]) and rng.chance(0.5) { "?" } else { rest[..size] })
      rest = rest[size..]
    }
  }

  text
}

fn check_lines_with_holes(edit rng: Rng, sample: Sample, is_trace: Bool) -> List<Text> {
  var seen = draw_seen(edit rng, sample)
  for edit exchange in seen.exchanges { exchange.line = with_holes(edit rng, exchange.line) }
  if not seen.exchanges.any(exchange => exchange.line.has('?')) { return [] }
  [check_report(Model { sample, seen }, is_trace)]
}

test "a report on lines with holes agrees with the model" {
  set_time_limit(120s)
  counts = tally(check_lines_with_holes, seeds: 1500, rounds: 4, features: seed => {
    Features { has_queues: seed % 2 == 1 }
  })

  expect counts["permitted"] > 1000 and counts["refused"] > 1000 and counts["unknown"] < 300
}

const hole = Datum.word("?")

// Returns what a `?` might have been. This draws more kinds of value than a whole observation has.
fn draw_filling(edit rng: Rng, datum: Datum) -> Datum {
  if datum is :list(items) {
    return :list(items.map(item => if item == hole { draw_datum(edit rng) } else { copy item }))
  }

  if datum != hole { return datum }
  match rng.below(8) {
    0 => :list(List.filled_by(rng.below(3), _ => draw_datum(edit rng)))
    1 => :word("\"{rng.below(4)}\"")
    2 | 3 => :number(rng.between(-3, 6))
    else => draw_datum(edit rng)
  }
}

fn filled_in(edit rng: Rng, take model: Model) -> Model {
  for edit exchange in model.seen.exchanges {
    exchange.value = draw_filling(edit rng, exchange.value)
  }

  model
}

fn datum_of(value: Value) -> Datum {
  match value {
    :number(number) => :number(number)
    :list(items) => :list(items.map(item => datum_of(item)))
    else => :word(value.written())
  }
}

fn witness_for(trial: Trial, choices: [Size]) -> Witness {
  var limit = CheckLimit(5000)
  witness.find(trial, choices, edit limit)
}

// Returns where the model's runs stop, if the replies are the program's own example for a run.
fn ends_for_witness(take model: Model, trial: Trial, choices: [Size]) -> List<World> {
  for index, event in witness_for(trial, choices).events {
    if event is :call(_, reply) { model.seen.exchanges[index].value = datum_of(reply.value()) }
  }

  model.ends()
}

// Checks the verdict on an observation with `?` in its replies, and returns its kind. The model
// knows only whole replies, so it's asked about `recorded`, and about other values.
fn check_unknown_replies(edit rng: Rng, model: Model, recorded: Model) -> Text {
  trial = trial_for(model)
  verdict = search.decide(trial, 5000)
  if verdict is :permitted(choices) {
    ends = ends_for_witness(model, trial, choices)
    expect ends.any(end => end.completion is :reproduced | :runaway)
    return if witness_for(trial, choices).choices.size < choices.size {
      "guessed"
    } else {
      "permitted"
    }
  }

  others = List.filled_by(12, _ => filled_in(edit rng, model))
  ends = (others + [recorded]).flat_map(other => other.ends())
  is_permitted = ends.any(end => end.completion is :reproduced)
  match verdict {
    :out_of_budget(_) => return if is_permitted { "missed" } else { "undecided" }
    :mistaken(stuck) => {
      expect not is_permitted
      expect ends_for_witness(model, trial, stuck.choices)
        .any(end => end.completion is :mistaken | :runaway)
      "mistaken"
    }
    :not_permitted(furthest, expected) => {
      matched = furthest.attempt.matched
      expect not is_permitted and ends.all(end => end.matched <= matched)
      expect expected.size > 10
        or next_lines(ends, matched).all(line => expected.any(listed => stands_for(listed, line)))
      if expected.is_empty() { return "endless" }
      expect ends_for_witness(model, trial, furthest.choices)
        .any(end => end.matched == matched or end.completion is :runaway)
      "refused"
    }
    :permitted(_) => panic("that was checked above")
  }
}

fn check_replies_with_holes(edit rng: Rng, sample: Sample, _is_trace: Bool) -> List<Text> {
  recorded = Model { sample, seen: draw_seen(edit rng, sample, uses_replies: true) }
  var model = copy recorded
  for edit exchange in model.seen.exchanges {
    if rng.chance(0.8) {
      exchange.value = if exchange.value is :list(items) and rng.chance(0.5) {
        :list(items.map(_ => hole))
      } else {
        hole
      }
    }

    if rng.chance(0.5) { exchange.line = with_holes(edit rng, exchange.line) }
  }

  [check_unknown_replies(edit rng, model, recorded)]
}

test "a verdict on unrecorded replies agrees with the model, whatever they were" {
  set_time_limit(120s)
  counts = tally(check_replies_with_holes, seeds: 4000, rounds: 2, features: seed => {
    Features { has_queues: seed % 3 == 0, uses_replies: true }
  })

  expect counts["guessed"] > 400 and counts["refused"] > 2000 and counts["mistaken"] > 1000

  // The budget is small, but it should seldom hide a run.
  expect counts["undecided"] < 400 and (counts.get("missed") else 0) < 5
}

// Each text gets just one round of this, so it draws whether to ask for a trace.
fn check_small_budget(edit rng: Rng, sample: Sample, _is_trace: Bool) -> List<Text> {
  model = draw_model(edit rng, sample)
  is_trace = rng.chance(0.5)
  budget = rng.below(40)
  report = report_on(model, is_trace, budget)
  if not report.starts_with("Undecided: the budget of {budget} ran out.") {
    expect report == report_on(model, is_trace)
    return ["settled"]
  }

  // The attempt was cut short, so its choices have to lead at least as far as it says.
  paragraphs = report.split_text("\n\n").list()
  calls = paragraphs[1].words().get(4)?.to_int() else panic("it says how much was reproduced")
  check_nesting(model, paragraphs[1])
  expect follow(model, paragraphs[2], is_trace).any(end => call_count(model, end.matched) >= calls)
  trial = trial_for(model)
  has_begun = budget >= trial.prices.advance(trial.start)
  if is_trace { expect (paragraphs[2] != "Its steps:\n") == has_begun }
  ["undecided"]
}

test "a small budget is undecided, or gives the same report as a large one" {
  set_time_limit(120s)
  counts = tally(check_small_budget, seeds: 3000, rounds: 1, features: seed => {
    Features { has_queues: seed >= 2000 }
  })

  expect counts["settled"] > 500 and counts["undecided"] > 500
}

// Puts a note in each gap that the text has, with this chance: before a step, or after a block's
// last. The numbers are spread out to make room.
fn with_notes(edit rng: Rng, source: Str, chance: F64) -> Text {
  var text = "", last_steps = List<(Size, Text)>()  // the indent and number, for each open block
  for line in "{source}\n# The end.".lines() {
    indent = line.size - line.trim_start().size
    (number, wording) = line.trim_start().cut_text(". ")
    while last_steps.last() is some((above, _)) and (above >= indent or wording is none) {
      (margin, last) = last_steps.pop() else panic("there's a last one")
      if rng.chance(chance) { text.add("{" ".repeat(margin)}{last}2. Note: after.\n") }
    }

    if wording is some(words) {
      if rng.chance(chance) { text.add("{" ".repeat(indent)}{number}0. Note: before.\n") }
      text.add("{" ".repeat(indent)}{number}1. {words}\n")
      last_steps.push((indent, number))
    } else {
      text.add("{line}\n")
    }
  }

  text
}

fn gist(verdict: Verdict) -> Text? {
  match verdict {
    :permitted(_) => "permitted"
    :not_permitted(furthest, _) => "refused after {furthest.attempt.matched}"
    :mistaken(_) => "mistaken"
    :out_of_budget(_) => none
  }
}

fn check_notes(edit rng: Rng, sample: Sample, _is_trace: Bool) -> List<Text> {
  model = draw_model(edit rng, sample)
  plain = gist(search.decide(trial_for(model), 10_000)) else return []
  for chance in [0.2, 1.0] {
    source = with_notes(edit rng, sample.source, chance)
    noted = Model { ..model, sample: Sample { ..sample, source } }
    expect gist(search.decide(trial_for(noted), 1_000_000)) == plain
    expect not report_on(noted, is_trace: false).lines().any(line => {
      (line.starts_with("  before line") or line.starts_with("  after line"))
        and line.contains(`": Note:`)
    })
  }

  ["compared"]
}

test "adding notes anywhere leaves the verdict as it was, and no choice names one" {
  set_time_limit(120s)
  counts = tally(check_notes, seeds: 3000, rounds: 1, features: seed => {
    Features { is_recursive: seed % 2 == 1, has_queues: seed >= 2000 }
  })

  expect counts["compared"] > 2700
}
