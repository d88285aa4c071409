import random { Rng }
import ./helpers { trial_of }
import ./search { Verdict, decide }

const source_count = 20
const tasks_per_source = 5

// Ways to write a text whose tasks each make a distinct call.
type Shape =
  | spelled_out  // Each task has its own step.
  | loops
  | variables  // Each task also has its own variable, which all the later ones copy.
  | chains     // Each task queues the next of its source.
  | promises   // Each call is made by a microtask.

fn address(source: Int) -> Text {
  "\"https://example.test/{"assets/".repeat(40)}{source}.png\""
}

fn text_for(shape: Shape) -> Text {
  steps = match shape {
    :spelled_out | :variables => List
      .filled_by(source_count * tasks_per_source, number => {
        (url, n) = (address(number % source_count), number / source_count)
        naming = if shape is :variables { "{2 * number}. Let v{number} be {n}.\n" } else { "" }
        "{naming}{2 * number + 1}. Queue a task on {url}, call {url} with {n}.\n"
      })
      .join("")
    :loops | :promises => """
      1. For each url of urls, for each n of [0, 1, 2, 3, 4], queue a task on url:
        1. {if shape is :promises { "Queue a microtask, call" } else { "Call" }} url with n.
      """
    :chains => """
      1. For each url of urls, run fetch with url, 0.
      To fetch given url, n:
        1. Queue a task on url:
          1. If n is less than 4, run fetch with url, n + 1.
          2. Call url with n.
      """
  }

  "To go given urls:\n{steps}"
}

// Returns the calls of a run, given the source of each task in turn.
fn calls_for(sources: [Int]) -> List<Text> {
  List.filled_by(sources.size, turn => {
    "call {address(sources[turn])} with {sources[..turn].count(other => other == sources[turn])}"
  })
}

fn judge(shape: Shape, calls: [Text]) -> Verdict {
  urls = List.filled_by(source_count, source => address(source)).join(", ")
  decide(trial_of(text_for(shape), "run go with [{urls}]; returned; {calls.join("; ")}"), 1_000_000)
}

// Taking turns keeps the most sources waiting for the longest.
fn orders(edit rng: Rng) -> List<List<Int>> {
  in_turns = List.filled_by(source_count * tasks_per_source, turn => turn % source_count)
  var shuffled = copy in_turns
  rng.shuffle(edit shuffled)
  [in_turns, in_turns.reversed(), in_turns.sorted(), in_turns.sorted().reversed(), shuffled]
}

test "20 sources with five tasks each are settled at the default budget, in any order" {
  set_time_limit(120s)
  shape = each(Shape.all)
  var rng = random.new(1)
  for order in orders(edit rng) {
    calls = calls_for(order)
    last = calls.size - 1
    expect judge(shape, calls) is :permitted(_)
    expect judge(shape, calls[..last] + [copy `call "wrong"`]) is :not_permitted(_, expected)
      and expected == calls[last..]
  }
}
