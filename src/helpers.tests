import ./observation
import ./parser
import ./trial { Trial }

// The observation's lines may be separated by "; ".
pub fn trial_of(text: Str, observed: Str) -> Trial {
  Trial(parser.parse(text), observation.parse(observed.replace("; ", "\n")).observation)
}
