// What a tester saw an implementation do, and the file format that records it.
import ./sentence { Sentence, SyntaxError, sentences }
import ./values { Call, Outcome, Value }

// The algorithm that the tester set off.
pub data Start { algorithm: Text, arguments: List<Value> }

// A callback that the implementation called, and what the tester's script did in reply.
pub data Event { call: Call, reply: Outcome }

pub data Observation { start: Start, events: List<Event>, ending: Outcome }

// `lines` has the line number of each event, and then that of the ending.
pub data ObservationFile { observation: Observation, start_line: Int, lines: List<Int> }

pub fn parse(source: Str) -> ObservationFile {
  var all = sentences(source)
  if all.is_empty() {
    fail SyntaxError { line: 1, message: "the observation is empty" }
  }

  start = parse_start(edit all[0])
  var events = List<Event>(), ending: Outcome? = none
  for edit sentence in all[1..] {
    if ending is not none {
      fail sentence.error("nothing can follow the algorithm's ending")
    }

    if sentence.eat("call") {
      events.push(parse_event(edit sentence))
    } else {
      ending = parse_outcome(edit sentence)
      if ending is none {
        fail sentence.error("expected `call`, `returned` or `threw`")
      }
    }

    sentence.need_end()
  }

  // A log that was cut short mustn't pass for a run that ended there.
  outcome = ending else fail all[all.size - 1].error("expected a last line, `returned` or `threw`")
  ObservationFile {
    observation: Observation { start, events, ending: outcome },
    start_line: all[0].line,
    lines: all[1..].map(sentence => sentence.line),
  }
}

fn parse_start(edit sentence: Sentence) -> Start {
  sentence.need("run")
  algorithm = sentence.algorithm_name()
  arguments = parse_arguments(edit sentence)
  sentence.need_end()
  Start { algorithm, arguments }
}

fn parse_event(edit sentence: Sentence) -> Event {
  start = copy sentence
  some(:string(callback)) =
    sentence.literal() else fail start.error("expected the callback's name, in quotes")

  call = Call { callback, arguments: parse_arguments(edit sentence) }
  Event { call, reply: parse_outcome(edit sentence) else :returned(:undefined) }
}

fn parse_outcome(edit sentence: Sentence) -> Outcome? {
  if sentence.eat("threw") { return :threw(sentence.value()) }
  if not sentence.eat("returned") { return none }
  :returned(if sentence.is_at_end() { :undefined } else { sentence.value() })
}

fn parse_arguments(edit sentence: Sentence) -> List<Value> {
  if not sentence.eat("with") { return [] }
  var arguments: List<Value> = [sentence.value()]
  while sentence.eat(",") { arguments.push(sentence.value()) }
  arguments
}
