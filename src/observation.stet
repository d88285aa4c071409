// What a tester saw an implementation do, and the file format that records it.
import ./sentence { Sentence, SyntaxError, sentences }
import ./values { Call, Hole, Notice, Outcome, Value }

// The algorithm that the tester set off.
pub data Start { algorithm: Text, arguments: List<Value> }

// One line of an observation. A call comes with what the tester's script did in reply.
pub type Event = call(Call, reply: Outcome) | notice(Notice)

// Just one of the events is the algorithm's ending.
pub data Observation { start: Start, events: List<Event> }

// `lines` has the line number of each event.
pub data ObservationFile { observation: Observation, start_line: Int, lines: List<Int> }

// Returns the implementation's part of the line, which leaves out a callback's reply.
pub fn Event.written(self) -> Text {
  match self {
    :call(call, _) => call.written()
    :notice(notice) => notice.written()
  }
}

pub fn Event.has_unknown_reply(self) -> Bool {
  self is :call(_, reply) and reply.value().has_unknown()
}

// Returns the values in the implementation's part of the line.
pub fn Event.values(self) -> List<Value> {
  match self {
    :call(call, _) => [call.callback] + call.arguments
    :notice(notice) => [notice.value()]
  }
}

// Changes those values.
pub fn Event.map(self, change: fn(Value) -> Value) -> Event {
  match self {
    :call(call, reply) => :call(call.map(change), reply)
    :notice(notice) => :notice(notice.map(change))
  }
}

pub fn parse(source: Str) -> ObservationFile {
  var all = sentences(source)
  if all.is_empty() {
    fail SyntaxError { line: 1, message: "the observation is empty" }
  }

  start = parse_start(edit all[0])
  var events = List<Event>(), has_ended = false
  for edit sentence in all[1..] {
    line_start = copy sentence
    event = parse_event(edit sentence)
    sentence.need_end()
    if event is :notice(:ending(_)) {
      if has_ended { fail line_start.error("the algorithm has already ended") }
      has_ended = true
    }

    events.push(event)
  }

  // A log that was cut short mustn't pass for a run that ended there.
  if not has_ended {
    fail all[all.size - 1].error("expected an ending, `returned` or `threw`")
  }

  ObservationFile {
    observation: Observation { start, events },
    start_line: all[0].line,
    lines: all[1..].map(sentence => sentence.line),
  }
}

fn parse_start(edit sentence: Sentence) -> Start {
  sentence.need("run")
  algorithm = sentence.algorithm_name()
  arguments = parse_arguments(edit sentence, (edit rest) => rest.value())
  sentence.need_end()
  Start { algorithm, arguments }
}

fn parse_event(edit sentence: Sentence) -> Event {
  if sentence.eat("call") { return parse_call(edit sentence) }
  if sentence.eat("reported") { return :notice(:reported(parse_value(edit sentence))) }
  outcome = parse_outcome(edit sentence)
    else fail sentence.error("expected `call`, `reported`, `returned` or `threw`")
  :notice(:ending(outcome))
}

fn parse_call(edit sentence: Sentence) -> Event {
  start = copy sentence
  some(:string(name)) =
    sentence.literal() else fail start.error("expected the callback's name, in quotes")

  call = Call { callback: :string(name), arguments: parse_arguments(edit sentence, parse_value) }
  :call(call, parse_outcome(edit sentence) else :returned(:undefined))
}

fn parse_outcome(edit sentence: Sentence) -> Outcome? {
  if sentence.eat("threw") { return :threw(parse_value(edit sentence)) }
  if not sentence.eat("returned") { return none }
  :returned(if sentence.is_at_end() { :undefined } else { parse_value(edit sentence) })
}

fn parse_arguments(
  edit sentence: Sentence,
  value: fn(edit Sentence) -> Value fails SyntaxError,
) -> List<Value> {
  if not sentence.eat("with") { return [] }
  var arguments: List<Value> = [value(edit sentence)]
  while sentence.eat(",") { arguments.push(value(edit sentence)) }
  arguments
}

// Reads a literal that may be a `?`, or may be a list with some.
fn parse_value(edit sentence: Sentence) -> Value {
  if not sentence.starts_with("[") { return parse_item(edit sentence) }
  Hole { line: sentence.line }.marking(:list(sentence.list(parse_item)))
}

fn parse_item(edit sentence: Sentence) -> Value {
  if sentence.eat("?") { Hole { line: sentence.line }.value() } else { sentence.item() }
}
