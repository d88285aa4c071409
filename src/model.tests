// A plain model of the language. It follows every run of a text that agrees with an observation, by
// recursion over the text's tree, and shares no code with the parser, the machine or the search.
import ./samples { Catch, Clause, Sample, Step }

// A call as an observation spells it, and its reply.
pub data Exchange { call: Text, is_error: Bool, value: Int }

pub data Seen { exchanges: List<Exchange> = [], ending: Text = "" }

pub type Completion =
  | normal
  | exited(Int)
  | threw(Int)
  | stopped
  | continued
  | reproduced
  | diverged(instead: Text)

// `path` has the line of each step that's waiting for an algorithm, and then of the latest step.
pub data World {
  matched: Int = 0,
  path: List<Int> = [0],
  x: Int = 0,
  completion: Completion = :normal,
}

pub data Model { sample: Sample, seen: Seen }

// Returns where each run stops: at its end, or at its first call that wasn't observed.
pub fn Model.ends(self) -> List<World> {
  @block(@sample.go, World {}).map(world => match world.completion {
    :normal => @ended(world, "returned undefined")
    :exited(value) => @ended(world, "returned {value}")
    :threw(error) => @ended(world, "threw {error}")
    :stopped | :continued => panic("a loop absorbs these")
    else => world
  })
}

fn Model.ended(self, world: World, ending: Str) -> World {
  is_exact = world.matched == @seen.exchanges.size and ending == @seen.ending
  world.ending_in(if is_exact { :reproduced } else { :diverged(ending) })
}

fn World.ending_in(self, take completion: Completion) -> World { World { ..self, completion } }

fn World.begin(edit self, line: Int) { @path[@path.size - 1] = line }

fn distinct(worlds: [World]) -> List<World> { Set.of(worlds).into_list() }

fn Model.block(self, steps: [Step], world: World) -> List<World> {
  if steps.is_empty() or world.completion is not :normal { return [world] }
  distinct(@step(steps[0], world).flat_map(next => @block(steps[1..], next)))
}

fn Model.step(self, step: Step, take world: World) -> List<World> {
  world.begin(step.line)
  match step.kind {
    :note => [world]
    :call(name) => [World { ..@call("call \"{name}\"", world), x: world.x }]
    :ask => [@call("call \"ask\" with {world.x}", world)]
    :bump => [World { ..world, x: world.x + 1 }]
    :run_helper => @run_helper(world)
    :exit => [world.ending_in(:exited(world.x))]
    :throw(error) => [world.ending_in(:threw(error))]
    :stop_loop => [world.ending_in(:stopped)]
    :next_pass => [world.ending_in(:continued)]
    :optional(body) => @block(body, world) + [world]
    :one_of(body) => body.flat_map(choice => @step(choice, world))
    :any_order(body) => @any_order(body, world)
    :branch(body, otherwise) => {
      if world.x == 0 { return @block(body, world) }
      if otherwise is some(clause) { @clause(clause, world) } else { [world] }
    }
    :guard(body, catches) => @block(body, world).flat_map(end => @recover(catches, world, end))
    :for_each(is_unordered, body) => @passes([0, 1], is_unordered, body, world)
  }
}

fn Model.clause(self, clause: Clause, take world: World) -> List<World> {
  world.begin(clause.line)
  @block(clause.body, world)
}

fn Model.call(self, call: Str, take world: World) -> World {
  exchange = @seen.exchanges.get(world.matched) else return world.ending_in(:diverged(call))
  if exchange.call != call { return world.ending_in(:diverged(call)) }
  world.matched += 1
  if exchange.is_error { return world.ending_in(:threw(exchange.value)) }
  World { ..world, x: exchange.value }
}

fn Model.run_helper(self, world: World) -> List<World> {
  start = World { ..world, path: world.path + [0], x: world.x + 1 }
  @block(@sample.helper, start).map(end => match end.completion {
    :normal | :exited(_) => World { ..world, matched: end.matched }
    else => World { ..end, x: world.x }
  })
}

fn Model.any_order(self, steps: [Step], world: World) -> List<World> {
  if steps.is_empty() or world.completion is not :normal { return [world] }
  var ends = List<World>()
  for index, step in steps {
    for next in @step(step, world) { ends.extend(@any_order(all_but(steps, index), next)) }
  }

  distinct(ends)
}

// `start` is the world at the `Try`, and `end` is where its body stopped.
fn Model.recover(self, catches: [Catch], start: World, end: World) -> List<World> {
  :threw(error) = end.completion else return [end]
  for candidate in catches {
    if candidate.errors is some(errors) and not errors.has(error) { continue }
    x = if candidate.names_error { error } else { end.x }
    return @clause(candidate.clause, World { ..end, path: start.path, x, completion: :normal })
  }

  [end]
}

fn Model.passes(self, items: [Int], is_unordered: Bool, body: [Step], world: World) -> List<World> {
  if world.completion is :stopped { return [world.ending_in(:normal)] }
  if world.completion is not :normal | :continued { return [world] }
  if items.is_empty() { return [world.ending_in(:normal)] }
  var ends = List<World>()
  for index, x in if is_unordered { items } else { items[..1] } {
    for next in @block(body, World { ..world, x, completion: :normal }) {
      ends.extend(@passes(all_but(items, index), is_unordered, body, next))
    }
  }

  distinct(ends)
}

fn all_but<T: Copy + Owned>(items: [T], index: Size) -> List<T> {
  var others = copy items
  _ = others.remove(index)
  others
}
