// Draws random texts, each as prose for the parser and as a tree for the model.
import random { Rng }

// `quotes` has each line of steps as a report should cite it.
pub data Sample { source: Text, go: List<Step>, helper: List<Step>, quotes: List<Text> }

// `line` counts the text's lines of steps from 0.
pub data Step { line: Int, kind: Kind }

pub type Kind =
  | note
  | call(Int)
  | ask
  | bump
  | run_helper
  | exit
  | throw(Int)
  | stop_loop
  | next_pass
  | optional(List<Step>)
  | one_of(List<Step>)
  | any_order(List<Step>)
  | branch(List<Step>, otherwise: Clause?)
  | guard(List<Step>, List<Catch>)
  | for_each(is_unordered: Bool, List<Step>)

// An `Otherwise` or a `Catch`.
pub data Clause { line: Int, body: List<Step> }

// `errors` is none if it catches any error. If it names the error, it calls it x.
pub data Catch { errors: List<Int>?, names_error: Bool, clause: Clause }

data Line { algorithm: Text, indent: Text, number: Text, own_number: Int, wording: Text = "" }

// Where a step stands, which limits what it can be. Only a step that starts its line, or follows
// `Otherwise,`, can have clauses.
data Context {
  algorithm: Text,
  depth: Int = 0,
  is_in_loop: Bool = false,
  allows_clauses: Bool = true,
}

// The numbered steps of one block, and the last number that they've used.
data Numbering { indent: Text = "", prefix: Text = "", last: Int = 0 }

type Writer { rng: Rng, lines: List<Line> = [] }

pub fn draw_sample(seed: u64) -> Sample {
  var writer = Writer { rng: random.new(seed) }, go = List<Step>(), helper = List<Step>()
  var names: List<Text> = ["go", "helper"]
  writer.rng.shuffle(edit names)
  for algorithm in names {
    steps = writer.block(Context { algorithm, depth: Int(algorithm == "helper") }, Numbering {})
    if algorithm == "go" { go = steps } else { helper = steps }
  }

  var source = ""
  for algorithm in names {
    source.add("To {algorithm} given x:\n")
    for line in writer.lines.filter(line => line.algorithm == algorithm) {
      source.add("{line.indent}{line.own_number}. {line.wording}\n")
    }
  }

  quotes = writer.lines.map(line => "step {line.number} of \"{line.algorithm}\": {line.wording}")
  Sample { source, go, helper, quotes }
}

fn Writer.block(edit self, context: Context, take numbering: Numbering) -> List<Step> {
  var steps = List<Step>()
  for _ in 0..@rng.between(1, 3) {
    @start_line(context, edit numbering)
    steps.push(@step(context, edit numbering))
  }

  steps
}

// Returns the new line's position.
fn Writer.start_line(edit self, context: Context, edit numbering: Numbering) -> ignorable Int {
  numbering.last += @rng.between(1, 5)
  @lines.push(Line {
    algorithm: context.algorithm,
    indent: numbering.indent,
    number: "{numbering.prefix}{numbering.last}",
    own_number: numbering.last,
  })

  @lines.size - 1
}

fn Writer.say(edit self, words: Str) { @lines[@lines.size - 1].wording.add(words) }

// Ends a line with `words`, which are the prose for `kind`.
fn Writer.said(edit self, words: Str, take kind: Kind) -> Kind {
  @say("{words}.")
  kind
}

fn Writer.step(edit self, context: Context, edit numbering: Numbering) -> Step {
  line = @lines.size - 1
  inner = Context { ..context, depth: context.depth + 1 }
  bit = @rng.below(2)
  kind: Kind = match @rng.below(if context.depth < 3 { 22 } else { 12 }) {
    0 => @said(`Set x to the result of calling "ask" with x`, :ask)
    1 => @said("Set x to x + 1", :bump)
    2 | 3 if context.algorithm == "go" => @said("Run helper with x + 1", :run_helper)
    4 if context.depth > 0 => @said("Return x", :exit)
    5 if context.depth > 0 => @said("Throw {bit}", :throw(bit))
    6 if context.is_in_loop => @said("Break", :stop_loop)
    7 if context.is_in_loop => @said("Continue", :next_pass)
    8 => @said("Note: nothing happens", :note)
    12 | 13 => :optional(@body("Optionally", inner))
    14 => :one_of(@substeps("Do one of", inner))
    15 | 16 if not @follows_for_each() => {
      :any_order(@substeps(if bit == 0 { "In any order" } else { "In either order" }, inner))
    }
    17 | 18 => @branch(inner, edit numbering)
    19 | 20 if context.allows_clauses => @guard(inner, edit numbering)
    21 => @for_each(Context { ..inner, is_in_loop: true })
    else => @said("Call \"{bit}\"", :call(bit))
  }

  Step { line, kind }
}

fn Writer.branch(edit self, context: Context, edit numbering: Numbering) -> Kind {
  body = @body("If x is 0", context)
  if not context.allows_clauses or @rng.chance(0.3) { return :branch(body, none) }
  line = @start_line(context, edit numbering)
  if @rng.chance(0.6) {
    return :branch(body, Clause { line, body: @body_before("Otherwise", context, edit numbering) })
  }

  @say("Otherwise, ")
  :branch(body, Clause { line, body: [Step { line, kind: @branch(context, edit numbering) }] })
}

fn Writer.guard(edit self, context: Context, edit numbering: Numbering) -> Kind {
  body = @body("Try", context)
  var catches = List<Catch>()
  for _ in 0..@rng.between(1, 3) {
    line = @start_line(context, edit numbering)
    errors = if @rng.chance(0.7) { @rng.sample([0, 1, 2], @rng.between(1, 2)) } else { none }
    names_error = @rng.chance(0.5)
    caught = errors?.map(error => "{error}").join(" or ") else "any error"
    words = if names_error { "Catch {caught} as x" } else { "Catch {caught}" }
    catches.push(Catch {
      errors,
      names_error,
      clause: Clause { line, body: @body(words, context) },
    })
  }

  :guard(body, catches)
}

fn Writer.for_each(edit self, context: Context) -> Kind {
  is_unordered = @rng.chance(0.5)
  order = if is_unordered { " in any order" } else { "" }
  :for_each(is_unordered, @body("For each x of [0, 1]{order}", context))
}

// The parser refuses "For each …, in any order", which is ambiguous.
fn Writer.follows_for_each(self) -> Bool { @lines[@lines.size - 1].wording.contains("For each") }

// Writes `words`, and then either one more step on the same line, or substeps.
fn Writer.body(edit self, words: Str, context: Context) -> List<Step> {
  var unused = Numbering {}
  @body_before(words, Context { ..context, allows_clauses: false }, edit unused)
}

fn Writer.body_before(
  edit self,
  words: Str,
  context: Context,
  edit numbering: Numbering,
) -> List<Step> {
  if @rng.chance(0.5) { return @substeps(words, context) }
  @say(if @rng.chance(0.8) { "{words}, " } else { "{words}, then " })
  [@step(context, edit numbering)]
}

fn Writer.substeps(edit self, words: Str, context: Context) -> List<Step> {
  @say("{words}:")
  line = @lines[@lines.size - 1]
  numbering = Numbering { indent: "{line.indent}  ", prefix: "{line.number}." }
  @block(Context { ..context, allows_clauses: true }, numbering)
}
