// A plain model of the language. It follows every run of a text that agrees with an observation, by
// recursion over the text's tree, and shares no code with the parser, the machine or the search.
import ./model_formulas { Bindings, Datum, Formula, Name, Nonsense, Question }
import ./model_samples { Catch, Clause, Sample, Step }

// A line as an observation spells it, and its reply if it's a call.
pub data Exchange { line: Text, is_error: Bool = false, value: Datum = :word("undefined") }

pub fn Exchange.is_call(self) -> Bool { @line.starts_with("call") }

pub fn Exchange.is_ending(self) -> Bool {
  @line.starts_with("returned") or @line.starts_with("threw")
}

pub fn Exchange.prose(self) -> Text {
  if not @is_call() { return @line }
  "{@line} {if @is_error { "threw" } else { "returned" }} {@value.prose()}"
}

pub data Seen { exchanges: List<Exchange> = [] }

pub type Completion =
  | normal
  | exited(Datum)
  | threw(Datum)
  | stopped
  | continued
  | mistaken
  | repeating   // A loop came to a state that it has been in, on this run or another.
  | off_script  // The run did something that the script doesn't say next.
  | runaway     // The model gave up, so it doesn't know every run.
  | reproduced
  | diverged(instead: Text)

// Queued steps, with the line that queued them. `source` is a task's, as it's spelled.
pub data Queued { source: Text?, line: Int, body: List<Step>, bindings: Bindings }

// `path` has the line of each step that's waiting for an algorithm, and then of the latest step.
// `has_returned` says that the latest step ran an algorithm, which has ended. `told` counts the
// lines of the script that the run has followed. `queue` has both tasks and microtasks, oldest
// first.
pub data World {
  matched: Int = 0,
  told: Int = 0,
  path: List<Int> = [0],
  has_returned: Bool = false,
  bindings: Bindings,
  queue: List<Queued> = [],
  is_in_microtask: Bool = false,
  completion: Completion = :normal,
}

// The lines that a report prints about a run. A trace has its steps and calls as well as its
// choices.
pub data Script { lines: List<Text>, is_trace: Bool }

// With a script, the model follows only the run that it describes.
pub data Model { sample: Sample, seen: Seen, script: Script? = none }

// The model gives up on a loop that has more states than this, a list or a queue that grows longer,
// a recursion that goes deeper, or queued work that has more states.
const max_loop_states = 20
const max_items = 6
const max_runs = 4
const max_queue_states = 100

// Every observation starts like this.
pub const first_line = "run go with 0, [1]"

// Returns where each run stops: at its end, a mistake, or its first line that wasn't observed.
pub fn Model.ends(self) -> List<World> {
  start = World { bindings: Bindings(:number(0), :list([:number(1)])) }
  ended = @block(@sample.go, start).map(world => match world.completion {
    :normal => @showing("returned undefined", world)
    :exited(value) => @showing("returned {value.prose()}", world)
    :threw(error) => @showing("threw {error.prose()}", world)
    :stopped | :continued => panic("a loop absorbs these")
    else => world
  })

  ended.flat_map(world => @drain(world, runs_tasks: true)).map(world => @finished(world))
}

// Runs microtasks until none is left. With `runs_tasks`, it goes on until nothing is queued.
fn Model.drain(self, start: World, runs_tasks: Bool) -> List<World> {
  var waiting: List<World> = [start], tried = Set<World>(), ends = List<World>()
  while waiting.pop() is some(world) {
    if world.completion is not :normal {
      ends.push(world)
    } else if not tried.put(world) {
      ends.push(world.ending_in(:repeating))
    } else if tried.size > max_queue_states + @script_size() {
      ends.push(world.ending_in(:runaway))
    } else if world.queue.find_where(queued => queued.source is none) is some(index) {
      waiting.extend(@run_queued(index, world))
    } else if runs_tasks and not world.queue.is_empty() {
      waiting.extend(@run_any_task(world))
    } else {
      ends.push(world)
    }
  }

  distinct(ends)
}

fn Model.run_any_task(self, world: World) -> List<World> {
  has_choice = world.queue.any(task => task.source != world.queue[0].source)
  var ends = List<World>()
  for index, task in world.queue {
    if world.queue[..index].any(older => older.source == task.source) { continue }
    source = task.source else panic("no microtask is waiting")
    choice = "ran the task on {source} from {@sample.quotes[task.line]}"
    ends.extend(@run_queued(index, if has_choice { @choosing(choice, world) } else { world }))
  }

  ends
}

fn Model.run_queued(self, index: Size, world: World) -> List<World> {
  queued = world.queue[index]
  start = World {
    ..world,
    path: [0],
    bindings: queued.bindings.sharing(world.bindings),
    queue: all_but(world.queue, index),
    is_in_microtask: queued.source is none,
  }

  @block(queued.body, start).map(end => match end.completion {
    :exited(_) => end.ending_in(:normal)
    :threw(error) => @showing("reported {error.prose()}", end)
    :stopped | :continued => panic("a loop absorbs these")
    else => end
  })
}

fn Model.queueing(self, source: Text?, line: Int, body: [Step], take world: World) -> World {
  if world.queue.size == max_items + @script_size() { return world.ending_in(:runaway) }
  world.queue.push(Queued { source, line, body, bindings: world.bindings })
  world
}

fn Model.checkpoint(self, world: World) -> List<World> {
  if world.is_in_microtask { return [world] }
  @drain(world, runs_tasks: false).map(end => {
    if end.completion is not :normal { return end }
    World {
      ..world,
      matched: end.matched,
      told: end.told,
      bindings: world.bindings.sharing(end.bindings),
      queue: end.queue,
    }
  })
}

fn Model.finished(self, world: World) -> World {
  if world.completion is not :normal { return world }
  is_exact = world.matched == @seen.exchanges.size
  world.ending_in(if is_exact { :reproduced } else { :diverged("nothing more") })
}

// Goes on normally if the observation has this line next.
fn Model.showing(self, line: Str, before: World) -> World {
  exchange = @seen.exchanges.get(before.matched) else return before.ending_in(:diverged(line))
  if not stands_for(exchange.line, line) { return before.ending_in(:diverged(line)) }
  var world = before.ending_in(:normal)
  is_last = world.matched == @seen.exchanges.size - 1
  is_left_out = is_last and exchange.is_ending() and not exchange.line.has('?')
  if @is_tracing() and not is_left_out {
    world = @telling("    line {world.matched + 2}: {Exchange { ..exchange, line }.prose()}", world)
  }

  if world.completion is :normal { world.matched += 1 }
  world
}

pub const punctuation = ascii_set("[], ")

// Whether a line is as it was written, but for one whole value in place of each `?`. No string of
// the model's has punctuation in it.
pub fn stands_for(written: Str, line: Str) -> Bool {
  (before, some(after)) = written.cut('?') else return written == line
  rest = line.strip_prefix(before) else return false
  end = if rest.starts_with("[") {
    rest.find_or_end(']') + 1
  } else {
    rest.find_in(punctuation) else rest.size
  }

  end > 0 and stands_for(after, rest[end..])
}

fn World.ending_in(self, take completion: Completion) -> World { World { ..self, completion } }

fn World.storing(take self, target: Name?, datum: Datum) -> World {
  if target is some(name) { @bindings.set(name, datum) }
  self
}

fn distinct(worlds: [World]) -> List<World> { Set.of(worlds).into_list() }

fn Model.telling(self, line: Str, take world: World) -> World {
  script = @script else return world
  if script.lines.get(world.told) != line { return world.ending_in(:off_script) }
  World { ..world, told: world.told + 1 }
}

// The limits rise by this, so that the model can follow a script to its end.
fn Model.script_size(self) -> Size { @script?.lines.size else 0 }

fn Model.is_tracing(self) -> Bool { @script?.is_trace else false }

fn Model.choosing(self, choice: Str, world: World) -> World {
  lead = if @is_tracing() {
    "  choice"
  } else if world.matched == @seen.exchanges.size {
    "after line {world.matched + 1}"
  } else {
    "before line {world.matched + 2}"
  }

  @telling("  {lead}: {choice}", world)
}

fn Model.beginning(self, line: Int, is_inline: Bool, take world: World) -> World {
  world.path[world.path.size - 1] = line
  world.has_returned = false
  if is_inline or not @is_tracing() { world } else { @telling("  {@sample.quotes[line]}", world) }
}

fn Model.block(self, steps: [Step], world: World) -> List<World> {
  if steps.is_empty() or world.completion is not :normal { return [world] }
  distinct(@step(steps[0], world).flat_map(next => @block(steps[1..], next)))
}

fn Model.step(self, step: Step, before: World) -> List<World> {
  if before.completion is not :normal { return [before] }
  world = @beginning(step.line, step.is_inline, before)
  if world.completion is not :normal { return [world] }
  @perform(step, world) catch Nonsense(_) { [world.ending_in(:mistaken)] }
}

fn Model.perform(self, step: Step, world: World) -> List<World> {
  bindings = world.bindings
  match step.kind {
    :note | :nothing => [world]
    :assign(name, formula) => [world.storing(name, bindings.datum(formula))]
    :append(item, name) => {
      items = bindings.items(:variable(name)) + [bindings.item(item)]
      [
        if items.size > max_items + @script_size() {
          world.ending_in(:runaway)
        } else {
          world.storing(name, :list(items))
        },
      ]
    }
    :call(callback, arguments, target) => {
      [@call(spelled_call(bindings, callback, arguments), target, world)]
    }
    :run_helper(x, log, target) => {
      @run_helper(Bindings(bindings.datum(x), bindings.datum(log)), target, world)
    }
    :exit(formula) => [world.ending_in(:exited(bindings.datum(formula)))]
    :throw(formula) => [world.ending_in(:threw(bindings.datum(formula)))]
    :stop_loop => [world.ending_in(:stopped)]
    :next_pass => [world.ending_in(:continued)]
    :optional(body) => {
      quote = @sample.quotes[step.line]
      @block(body, @choosing("performed {quote}", world)) + [@choosing("skipped {quote}", world)]
    }
    :one_of(body) => without_notes(body).flat_map(choice => {
      @step(choice, @choosing("picked {@sample.quotes[choice.line]}", world))
    })
    :any_order(body) => @any_order(without_notes(body), world)
    :branch(question, body, otherwise) => {
      if bindings.answer(question) { return @block(body, world) }
      if otherwise is some(clause) { @clause(clause, world) } else { [world] }
    }
    :guard(body, catches) => @block(body, world).flat_map(end => @recover(catches, world, end))
    :repeat(question, body) => @repeat(step, question, body, world)
    :for_each(list, is_unordered, body) => {
      @passes(step, bindings.items(list), is_unordered, body, world)
    }
    :task(source, body) => [@queueing(spelled_string(bindings, source), step.line, body, world)]
    :microtask(body) => [@queueing(none, step.line, body, world)]
    :checkpoint => @checkpoint(world)
  }
}

fn without_notes(steps: [Step]) -> List<Step> { steps.filter(step => step.kind is not :note) }

fn Model.clause(self, clause: Clause, world: World) -> List<World> {
  @block(clause.body, @beginning(clause.line, false, world))
}

fn spelled_string(bindings: Bindings, formula: Formula) -> Text {
  spelling = bindings.datum(formula).prose()
  if not spelling.starts_with("\"") { fail Nonsense {} }
  spelling
}

fn spelled_call(bindings: Bindings, callback: Formula, arguments: [Formula]) -> Text {
  name = spelled_string(bindings, callback)
  if arguments.is_empty() { return "call {name}" }
  "call {name} with {arguments.map(argument => bindings.datum(argument).prose()).join(", ")}"
}

fn Model.call(self, call: Str, target: Name?, before: World) -> World {
  world = @showing(call, before)
  if world.completion is not :normal { return world }
  exchange = @seen.exchanges[before.matched]
  if exchange.is_error { return world.ending_in(:threw(exchange.value)) }
  world.storing(target, exchange.value)
}

fn Model.run_helper(self, bindings: Bindings, target: Name?, world: World) -> List<World> {
  if world.path.size > max_runs + @script_size() { return [world.ending_in(:runaway)] }
  start = World { ..world, path: world.path + [0], bindings: bindings.sharing(world.bindings) }
  @block(@sample.helper, start).map(end => {
    back = World {
      ..end,
      path: world.path,
      has_returned: true,
      bindings: world.bindings.sharing(end.bindings),
      completion: :normal,
    }

    match end.completion {
      :normal => back.storing(target, :word("undefined"))
      :exited(value) => back.storing(target, value)
      else => World { ..end, bindings: back.bindings }
    }
  })
}

fn Model.any_order(self, steps: [Step], world: World) -> List<World> {
  if steps.is_empty() or world.completion is not :normal { return [world] }
  var ends = List<World>()
  for index, step in steps {
    choice = "went next to {@sample.quotes[step.line]}"
    start = if steps.size > 1 { @choosing(choice, world) } else { world }
    for next in @step(step, start) { ends.extend(@any_order(all_but(steps, index), next)) }
  }

  distinct(ends)
}

// `start` is the world at the `Try`, and `end` is where its body stopped.
fn Model.recover(self, catches: [Catch], start: World, end: World) -> List<World> {
  :threw(error) = end.completion else return [end]
  for candidate in catches {
    if candidate.errors is some(errors) and not errors.has(error) { continue }
    caught = World { ..end, path: start.path, completion: :normal }
    target: Name? = if candidate.names_error { :x } else { none }
    return @clause(candidate.clause, caught.storing(target, error))
  }

  [end]
}

fn Model.repeat(self, step: Step, question: Question, body: [Step], start: World) -> List<World> {
  var waiting: List<World> = [start], tried = Set<World>(), ends = List<World>()
  while waiting.pop() is some(world) {
    if world.completion is not :normal {
      ends.push(world)
    } else if not tried.put(world) {
      ends.push(world.ending_in(:repeating))
    } else if tried.size > max_loop_states + @script_size() {
      ends.push(world.ending_in(:runaway))
    } else {
      goes_on = world.bindings.answer(question) catch _ {
        ends.push(world.ending_in(:mistaken))
        continue
      }

      for next in if goes_on { @block(body, world) } else { [world.ending_in(:stopped)] } {
        match next.completion {
          :normal | :continued => {
            waiting.push(@beginning(step.line, step.is_inline, next.ending_in(:normal)))
          }
          :stopped => ends.push(next.ending_in(:normal))
          else => ends.push(next)
        }
      }
    }
  }

  distinct(ends)
}

fn Model.passes(
  self,
  step: Step,
  items: [Datum],
  is_unordered: Bool,
  body: [Step],
  world: World,
) -> List<World> {
  if world.completion is :stopped { return [world.ending_in(:normal)] }
  if world.completion is not :normal | :continued { return [world] }
  if items.is_empty() { return [world.ending_in(:normal)] }
  var ends = List<World>()
  for index, x in if is_unordered { items } else { items[..1] } {
    var start = world.ending_in(:normal).storing(:x, x)
    if is_unordered and items.size > 1 {
      start = @choosing("went next to {x.prose()} in {@sample.quotes[step.line]}", start)
    }

    for next in @block(body, start) {
      ends.extend(@passes(step, all_but(items, index), is_unordered, body, next))
    }
  }

  distinct(ends)
}

fn all_but<T: Copy + Owned>(items: [T], index: Size) -> List<T> {
  var others = copy items
  _ = others.remove(index)
  others
}
