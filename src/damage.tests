// Damaged input must be refused or judged, and never crash or hang the program.
import random { Rng }
import ./helpers { reporter_of, trial_of }
import ./search

const text = """
  To go given names:
    1. Let log be [1, "é\\n"].
    2. For each name of names in any order:
      1. Try, let x be the result of running ask with name.
      2. Catch "E" or 1 as x, continue.
      3. If x is 1 and (log contains 2 or x + 1 is at most 2), append x to log.
      4. Otherwise, break.
    3. While true, do one of:
      1. Optionally, return log.
      2. In any order:
        1. Do nothing.
        2. Optionally, throw 1.
  To ask given name:
    1. Let x be the result of calling name with -1.
    2. Return x.
  """

const seen =
  `run go with ["a", "b"]; call "b" with -1 threw "E"; call "a" with -1 returned 1; threw 1`

// Replaces, removes or repeats a word, or cuts the input short.
fn damaged(edit rng: Rng, source: Str) -> Text {
  var words = source.split(' ').list()
  at = rng.below(words.size)
  other = words[rng.below(words.size)]
  match rng.below(8) {
    0 => return source.first_bytes(rng.below(source.size))
    1 => _ = words.remove(at)
    2 => words.insert(at, other)
    else => words[at] = other
  }

  words.join(" ")
}

test "damaged input is refused, or gets a verdict and a report" {
  expect search.decide(trial_of(text, seen), 1000) is :permitted(_)
  var rng = random.new(1), judged = 0
  for round in 0..10_000 {
    source = if round % 2 == 0 { damaged(edit rng, text) } else { text }
    observed = if round % 2 == 1 { damaged(edit rng, seen) } else { seen }
    reporter = reporter_of(source, observed, rng.below(300), is_trace: true) catch _ { continue }
    verdict = search.decide(reporter.trial, reporter.budget)
    expect reporter.report(verdict).starts_with("Permitted") == (verdict is :permitted(_))
    judged += 1
  }

  expect judged > 500
}
