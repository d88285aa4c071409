import random { Rng }
import ./helpers { trial_of }
import ./machine { run_to_end }
import ./search { Verdict, decide }

const source_count = 20
const tasks_per_source = 5

// Ways to write a text whose tasks each make a distinct call.
type Shape =
  | spelled_out  // Each task has its own step.
  | loops
  | variables  // Each task also has its own variable, which all the later ones copy.
  | chains     // Each task queues the next of its source.
  | promises   // Each call is made by a microtask.

fn address(source: Int) -> Text {
  "\"https://example.test/{"assets/".repeat(40)}{source}.png\""
}

fn text_for(shape: Shape) -> Text {
  steps = match shape {
    :spelled_out | :variables => List
      .filled_by(source_count * tasks_per_source, number => {
        (url, n) = (address(number % source_count), number / source_count)
        naming = if shape is :variables { "{2 * number}. Let v{number} be {n}.\n" } else { "" }
        "{naming}{2 * number + 1}. Queue a task on {url}, call {url} with {n}.\n"
      })
      .join("")
    :loops | :promises => """
      1. For each url of urls, for each n of [0, 1, 2, 3, 4], queue a task on url:
        1. {if shape is :promises { "Queue a microtask, call" } else { "Call" }} url with n.
      """
    :chains => """
      1. For each url of urls, run fetch with url, 0.
      To fetch given url, n:
        1. Queue a task on url:
          1. If n is less than 4, run fetch with url, n + 1.
          2. Call url with n.
      """
  }

  "To go given urls:\n{steps}"
}

// Returns the calls of a run, given the source of each task in turn.
fn calls_for(sources: [Int]) -> List<Text> {
  List.filled_by(sources.size, turn => {
    "call {address(sources[turn])} with {sources[..turn].count(other => other == sources[turn])}"
  })
}

fn judge(shape: Shape, calls: [Text]) -> Verdict {
  urls = List.filled_by(source_count, source => address(source)).join(", ")
  decide(trial_of(text_for(shape), "run go with [{urls}]; returned; {calls.join("; ")}"), 1_000_000)
}

// Taking turns keeps the most sources waiting for the longest.
fn orders(edit rng: Rng) -> List<List<Int>> {
  in_turns = List.filled_by(source_count * tasks_per_source, turn => turn % source_count)
  var shuffled = copy in_turns
  rng.shuffle(edit shuffled)
  [in_turns, in_turns.reversed(), in_turns.sorted(), in_turns.sorted().reversed(), shuffled]
}

test "20 sources with five tasks each are settled at the default budget, in any order" {
  set_time_limit(120s)
  shape = each(Shape.all)
  var rng = random.new(1)
  for order in orders(edit rng) {
    calls = calls_for(order)
    last = calls.size - 1
    expect judge(shape, calls) is :permitted(_)
    expect judge(shape, calls[..last] + [copy `call "wrong"`]) is :not_permitted(_, expected)
      and expected == calls[last..]
  }
}

// Any steps may queue more, hold a checkpoint, throw or leave. Each job has its own number, and
// says when it's queued and when it begins.
const busy = """
  Shared count is 0.
  To act:
    1. While count is less than 40, do one of:
      1. Optionally, return.
      2. Optionally, throw 1.
      3. Perform a microtask checkpoint.
      4. Run add with "microtask".
      5. For each source of ["b", "a", "c"] in any order, optionally, run add with source.
      6. Try, run act.
      7. Catch any error, do nothing.
  To add given source:
    1. Set count to count + 1.
    2. Let id be count.
    3. Call "queued" with source, id.
    4. If source is "microtask", queue a microtask, run begin with source, id.
    5. Otherwise, queue a task on source, run begin with source, id.
  To begin given source, id:
    1. Call "began" with source, id.
    2. Run act.
  """

test "whatever throws, each job runs once and in order, and no task begins before a microtask" {
  trial = trial_of(busy, "run act; returned")
  var rng = random.new(1), job_count = 0
  for _ in 0..1000 {
    var machine = copy trial.start
    lines = run_to_end(edit machine, trial.standard, freedom => rng.below(freedom.option_count()))
    expect machine.status is :finished
    var waiting = List<(Text, Text)>()  // the source and the number of each job, oldest first
    for line in lines {
      :call(call, _) = line else continue
      (source, id) = (call.arguments[0].written(), call.arguments[1].written())
      if call.callback.written() == `"queued"` {
        waiting.push((source, id))
        continue
      }

      oldest = waiting.find_where(job => job.0 == source) else panic("a job began twice")
      expect waiting.remove(oldest).1 == id
      expect source == `"microtask"` or waiting.all(job => job.0 != `"microtask"`)
      job_count += 1
    }

    expect waiting.is_empty()
  }

  expect job_count > 10_000
}
