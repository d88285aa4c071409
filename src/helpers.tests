// Helpers that the tests of several modules share. An observation's lines may be separated by "; ".
import ./observation { ObservationFile }
import ./parser
import ./report { Reporter }
import ./search { Budget }
import ./sentence { SyntaxError }
import ./trial { Trial }

fn observation_of(observed: Str) -> ObservationFile {
  observation.parse(observed.replace("; ", "\n"))
}

pub fn trial_of(text: Str, observed: Str) -> Trial {
  Trial(parser.parse(text), observation_of(observed).observation)
}

pub fn reporter_of(text: Str, observed: Str, budget: Budget, is_trace: Bool) -> Reporter {
  file = observation_of(observed)
  trial = Trial(parser.parse(text), file.observation)
  Reporter { trial, lines: file.lines, budget, shows_every_step: is_trace }
}

// Returns the report that the command would print.
pub fn report_of(text: Str, observed: Str, budget: Budget, is_trace: Bool) -> Text {
  reporter = reporter_of(text, observed, budget, is_trace)
  reporter.report(search.decide(reporter.trial, budget))
}

// Says where and why a parser refuses a source, or else "accepted".
pub fn complaint<T>(parse: fn(Str) -> T fails SyntaxError | TooDeep, source: Str) -> Text {
  _ = parse(source) catch SyntaxError(e) { return "{e.line}:{e.column}: {e.message}" }
  "accepted"
}
