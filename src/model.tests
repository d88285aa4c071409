// Compares the parser, machine and search with a plain model, on random texts. The model lists
// every run of a text by recursion over its own tree, and shares no code with them.
import random { Rng }
import ./helpers { trial_of }
import ./search

type Node =
  | call(Int)
  | ask
  | bump
  | run_helper
  | exit
  | throw(Int)
  | stop_loop
  | next_pass
  | optional(List<Node>)
  | one_of(List<Node>)
  | any_order(List<Node>)
  | branch(List<Node>, List<Node>)
  | guard(List<Node>, error: Int?, List<Node>)
  | for_each(is_unordered: Bool, List<Node>)

// Where a step stands, which limits what it can be.
data Context { depth: Int = 0, is_in_loop: Bool = false, is_in_helper: Bool }

fn draw_block(edit rng: Rng, context: Context) -> List<Node> {
  List.filled_by(rng.between(1, 3), _ => draw(edit rng, context))
}

fn draw(edit rng: Rng, context: Context) -> Node {
  inner = Context { ..context, depth: context.depth + 1 }
  match rng.below(if context.depth < 3 { 20 } else { 12 }) {
    0 => :ask
    1 => :bump
    2 | 3 if not context.is_in_helper => :run_helper
    4 if context.depth > 0 => :exit
    5 if context.depth > 0 => :throw(rng.below(2))
    6 if context.is_in_loop => :stop_loop
    7 if context.is_in_loop => :next_pass
    12 | 13 => :optional(draw_block(edit rng, inner))
    14 => :one_of(draw_block(edit rng, inner))
    15 | 16 => :any_order(draw_block(edit rng, inner))
    17 => :branch(draw_block(edit rng, inner), draw_block(edit rng, inner))
    18 => {
      error = if rng.chance(0.5) { rng.below(2) } else { none }
      :guard(draw_block(edit rng, inner), error, draw_block(edit rng, inner))
    }
    19 => :for_each(rng.chance(0.5), draw_block(edit rng, Context { ..inner, is_in_loop: true }))
    else => :call(rng.below(2))
  }
}

fn prose(block: [Node], indent: Str) -> Text {
  var text = ""
  for index, (words, substeps) in block.flat_map(wording) {
    text.add("{indent}{index + 1}. {words}\n{prose(substeps, "{indent}  ")}")
  }

  text
}

fn wording(node: Node) -> List<(Text, List<Node>)> {
  match node {
    :call(name) => [("Call \"{name}\".", [])]
    :ask => [("Set x to the result of calling \"ask\" with x.", [])]
    :bump => [("Set x to x + 1.", [])]
    :run_helper => [("Run helper with x + 1.", [])]
    :exit => [("Return x.", [])]
    :throw(error) => [("Throw {error}.", [])]
    :stop_loop => [("Break.", [])]
    :next_pass => [("Continue.", [])]
    :optional(body) => [("Optionally:", body)]
    :one_of(body) => [("Do one of:", body)]
    :any_order(body) => [("In any order:", body)]
    :branch(yes, no) => [("If x is 0:", yes), ("Otherwise:", no)]
    :guard(body, some(error), recovery) => [("Try:", body), ("Catch {error}:", recovery)]
    :guard(body, none, recovery) => [("Try:", body), ("Catch any error as x:", recovery)]
    :for_each(false, body) => [("For each x of [0, 1]:", body)]
    :for_each(true, body) => [("For each x of [0, 1] in any order:", body)]
  }
}

// The model follows a run up to its first call beyond this many, which is enough to judge
// observations that have no more.
const max_calls = 5

type Completion = normal | exited(Int) | threw(Int) | stopped | continued | cut_off

data World { calls: List<Text> = [], x: Int = 0, completion: Completion = :normal }

data Reply { is_error: Bool, value: Int }

// The nth call of any run gets the nth reply.
data Model { helper: List<Node>, replies: List<Reply> }

fn Model.block(self, nodes: [Node], world: World) -> List<World> {
  if nodes.is_empty() or world.completion is not :normal { return [world] }
  Set.of(@step(nodes[0], world).flat_map(next => @block(nodes[1..], next))).into_list()
}

fn Model.step(self, node: Node, world: World) -> List<World> {
  match node {
    :call(name) => [World { ..@call("call \"{name}\"", world), x: world.x }]
    :ask => [@call("call \"ask\" with {world.x}", world)]
    :bump => [World { ..world, x: world.x + 1 }]
    :run_helper => @block(@helper, World { ..world, x: world.x + 1 }).map(end => World {
      calls: end.calls,
      x: world.x,
      completion: if end.completion is :exited(_) { :normal } else { end.completion },
    })
    :exit => [World { ..world, completion: :exited(world.x) }]
    :throw(error) => [World { ..world, completion: :threw(error) }]
    :stop_loop => [World { ..world, completion: :stopped }]
    :next_pass => [World { ..world, completion: :continued }]
    :optional(body) => @block(body, world) + [world]
    :one_of(body) => body.flat_map(choice => @step(choice, world))
    :any_order(body) => orders(body).flat_map(order => @block(order, world))
    :branch(yes, no) => @block(if world.x == 0 { yes } else { no }, world)
    :guard(body, wanted, recovery) =>
      @block(body, world).flat_map(end => @recover(end, wanted, recovery))
    :for_each(false, body) => @passes([0, 1], body, world)
    :for_each(true, body) => @passes([0, 1], body, world) + @passes([1, 0], body, world)
  }
}

fn Model.call(self, line: Text, take world: World) -> World {
  world.calls.push(line)
  reply = @replies.get(world.calls.size - 1) else return World { ..world, completion: :cut_off }
  if reply.is_error { world.completion = :threw(reply.value) } else { world.x = reply.value }
  world
}

fn Model.recover(self, world: World, wanted: Int?, recovery: [Node]) -> List<World> {
  :threw(error) = world.completion else return [world]
  if wanted is none {
    return @block(recovery, World { calls: world.calls, x: error })
  }

  if wanted == error { @block(recovery, World { ..world, completion: :normal }) } else { [world] }
}

fn Model.passes(self, items: [Int], body: [Node], world: World) -> List<World> {
  if world.completion is :stopped { return [World { ..world, completion: :normal }] }
  if world.completion is not :normal | :continued { return [world] }
  x = items.first() else return [World { ..world, completion: :normal }]
  @block(body, World { calls: world.calls, x }).flat_map(end => @passes(items[1..], body, end))
}

fn orders(nodes: List<Node>) -> List<List<Node>> {
  if nodes.size == 1 { return [nodes] }
  var all = List<List<Node>>()
  for index in 0..nodes.size {
    var others = copy nodes
    last = others.remove(index)
    for order in orders(others) { all.push(order + [last]) }
  }

  all
}

// Returns the calls of a run, and then its ending if it got that far.
fn World.lines(self) -> List<Text> {
  match @completion {
    :normal => @calls + ["returned undefined"]
    :exited(value) => @calls + ["returned {value}"]
    :threw(error) => @calls + ["threw {error}"]
    :cut_off => @calls
    :stopped | :continued => panic("a loop absorbs these")
  }
}

fn Model.observation(self, lines: [Text]) -> Text {
  var text = "run go with 0\n"
  for index, line in lines[..lines.size - 1] {
    reply = @replies[index]
    text.add("{line} {if reply.is_error { "threw" } else { "returned" }} {reply.value}\n")
  }

  text + lines[lines.size - 1]
}

// Returns a run's lines, or a near miss.
fn draw_lines(edit rng: Rng, run: World) -> List<Text> {
  var calls = copy run.calls
  at = rng.below(calls.size + 1)
  match rng.below(6) {
    0 => calls.insert(at, "call \"{rng.below(2)}\"")
    1 if at < calls.size => _ = calls.remove(at)
    2 if at + 1 < calls.size => calls.swap(at, at + 1)
    else => {}
  }

  calls.truncate(max_calls)
  keeps_ending = run.completion is not :cut_off and rng.chance(0.8)
  World { calls, completion: if keeps_ending { run.completion } else { :threw(0) } }.lines()
}

fn shared_count(a: [Text], b: [Text]) -> Int {
  var count = 0
  while count < a.size and a.get(count) == b.get(count) { count += 1 }
  count
}

test "the verdict, the furthest line and what was expected there all match the model's" {
  set_time_limit(120s)
  var permitted_count = 0, refused_count = 0
  for seed in 0..1000 {
    var rng = random.new(u64(seed))
    go = draw_block(edit rng, Context { is_in_helper: false })
    model = Model {
      helper: draw_block(edit rng, Context { depth: 1, is_in_helper: true }),
      replies: List.filled_by(max_calls, _ => Reply {
        is_error: rng.chance(0.15),
        value: rng.below(2),
      }),
    }

    text = "To go given x:\n{prose(go, "")}To helper given x:\n{prose(model.helper, "")}"
    runs = model.block(go, World {})
    allowed = runs.map(run => run.lines())
    for _ in 0..8 {
      run = runs[rng.below(runs.size)]
      lines = draw_lines(edit rng, run)
      verdict = search.decide(trial_of(text, model.observation(lines)), 1_000_000)
      if allowed.has(lines) {
        permitted_count += 1
        expect verdict is :permitted(_)
        continue
      }

      refused_count += 1
      best = allowed.map(other => shared_count(lines, other)).max() else panic("there's a run")
      next = allowed.filter(other => shared_count(lines, other) == best).map(other => other[best])
      expect verdict is :not_permitted(furthest, expected)
        and furthest.attempt.matched == best
        and Set.of(expected) == Set.of(next)
    }
  }

  expect permitted_count > 2000 and refused_count > 2000
}
