// Draws random texts, each as prose for the parser and as a tree for the model.
import random { Rng }
import ./model_formulas {
  Datum, Formula, Name, Question, draw_datum, draw_formula, draw_list, draw_number, draw_question,
  shared_lines,
}

// `quotes` has each line of steps as a report should cite it, and `queued` has those that queue
// steps or are among them.
pub data Sample {
  source: Text,
  go: List<Step>,
  helper: List<Step>,
  quotes: List<Text>,
  queued: List<Text>,
}

// `line` counts the text's lines of steps from 0.
pub data Step { line: Int, is_inline: Bool, kind: Kind }

pub type Kind =
  | note
  | nothing
  | assign(Name, Formula)
  | append(Formula, Name)
  | call(Formula, arguments: List<Formula>, target: Name?)
  | run_helper(x: Formula, log: Formula, target: Name?)
  | exit(Formula)
  | throw(Formula)
  | stop_loop
  | next_pass
  | optional(List<Step>)
  | one_of(List<Step>)
  | any_order(List<Step>)
  | branch(Question, List<Step>, otherwise: Clause?)
  | guard(List<Step>, List<Catch>)
  | repeat(Question, List<Step>)
  | for_each(Formula, is_unordered: Bool, List<Step>)
  | task(source: Formula, List<Step>)
  | microtask(List<Step>)
  | checkpoint

// An `Otherwise` or a `Catch`.
pub data Clause { line: Int, body: List<Step> }

// `errors` is none if it catches any error. If it names the error, it calls it x.
pub data Catch { errors: List<Datum>?, names_error: Bool, clause: Clause }

data Line {
  algorithm: Text,
  indent: Text,
  number: Text,
  own_number: Int,
  wording: Text = "",
  is_queued: Bool = false,
}

// Where a step stands, which limits what it can be. Only a step that starts its line, or follows
// `Otherwise,`, can have clauses.
data Context {
  algorithm: Text,
  depth: Int = 0,
  is_in_loop: Bool = false,
  allows_clauses: Bool = true,
}

// The numbered steps of one block, and the last number that they've used.
data Numbering { indent: Text = "", prefix: Text = "", last: Int = 0 }

// In a recursive text, the helper may run itself. One that `uses_replies` stores many more of them,
// and names callbacks and sources by them.
pub data Features {
  is_recursive: Bool = false,
  has_queues: Bool = false,
  uses_replies: Bool = false,
}

// `names` has the variables that the algorithm has introduced so far.
type Writer {
  rng: Rng,
  is_recursive: Bool,
  has_queues: Bool,
  uses_replies: Bool,
  lines: List<Line> = [],
  names: List<Name> = [],
}

pub fn draw_sample(seed: u64, features: Features = Features {}) -> Sample {
  Features { is_recursive, has_queues, uses_replies } = features
  var writer = Writer { rng: random.new(seed), is_recursive, has_queues, uses_replies }
  var go = List<Step>(), helper = List<Step>()
  var names: List<Text> = ["go", "helper"]
  writer.rng.shuffle(edit names)
  for algorithm in names {
    writer.names = if has_queues { [:x, :log, :total, :history] } else { [:x, :log] }
    steps = writer.block(Context { algorithm, depth: Int(algorithm == "helper") }, Numbering {})
    if algorithm == "go" { go = steps } else { helper = steps }
  }

  var source: Text = if has_queues { shared_lines } else { "" }
  for algorithm in names {
    source.add("To {algorithm} given x, log:\n")
    for line in writer.lines.filter(line => line.algorithm == algorithm) {
      source.add("{line.indent}{line.own_number}. {line.wording}\n")
    }
  }

  quotes = writer.lines.map(line => line.quote())
  queued = writer.lines.filter(line => line.is_queued).map(line => line.quote())
  Sample { source, go, helper, quotes, queued }
}

fn Line.quote(self) -> Text { "step {@number} of \"{@algorithm}\": {@wording}" }

fn Writer.block(
  edit self,
  context: Context,
  take numbering: Numbering,
  needs_alternative: Bool = false,
) -> List<Step> {
  var steps = List<Step>()
  count = @rng.between(1, 3)
    + if (@has_queues or @uses_replies) and context.depth == 0 { 2 } else { 0 }
  while steps.size < count or (needs_alternative and steps.all(step => step.kind is :note)) {
    @start_line(context, edit numbering)
    steps.push(@step(context, edit numbering))
  }

  steps
}

// Starts the line of an `Otherwise` or a `Catch`, perhaps after a note, and returns its position.
fn Writer.start_clause(edit self, context: Context, edit numbering: Numbering) -> Int {
  while @rng.chance(0.1) {
    @start_line(context, edit numbering)
    @say("Note: a clause follows.")
  }

  @start_line(context, edit numbering)
}

// Returns the new line's position.
fn Writer.start_line(edit self, context: Context, edit numbering: Numbering) -> ignorable Int {
  numbering.last += @rng.between(1, 5)
  @lines.push(Line {
    algorithm: context.algorithm,
    indent: numbering.indent,
    number: "{numbering.prefix}{numbering.last}",
    own_number: numbering.last,
  })

  @lines.size - 1
}

fn Writer.say(edit self, words: Str) { @lines[@lines.size - 1].wording.add(words) }

// Ends a line with `words`, which are the prose for `kind`.
fn Writer.said(edit self, words: Str, take kind: Kind) -> Kind {
  @say("{words}.")
  kind
}

fn Writer.step(edit self, context: Context, edit numbering: Numbering) -> Step {
  line = @lines.size - 1
  is_inline = not @lines[line].wording.is_empty()
  inner = Context { ..context, depth: context.depth + 1 }
  if @uses_replies
      and context.depth == 0
      and @rng.chance(if numbering.last <= 5 { 0.9 } else { 0.1 }) {
    return Step { line, is_inline, kind: @call() }
  }

  if @has_queues
      and context.depth < 3
      and @rng.chance(if context.depth == 0 { 0.6 } else { 0.25 }) {
    return Step { line, is_inline, kind: @queueing(inner) }
  }

  kind: Kind = match @rng.below(if context.depth < 3 { 24 } else { 12 }) {
    0 => @assign()
    1 => @append()
    2 | 3 if context.algorithm == "go" => @run_helper(draw_number(edit @rng, @names))
    2 | 3 if @is_recursive => @recur(line)
    4 if context.depth > 0 => @exit()
    5 if context.depth > 0 => @throw()
    6 if context.is_in_loop => @said("Break", :stop_loop)
    7 if context.is_in_loop => @said("Continue", :next_pass)
    8 => @said("Note: nothing happens", :note)
    9 if @rng.chance(0.5) => @said("Do nothing", :nothing)
    12 | 13 => :optional(@body("Optionally", inner))
    14 => :one_of(@substeps("Do one of", inner, needs_alternative: true))
    15 | 16 if not @follows_for_each() => {
      :any_order(
        @substeps(if @rng.chance(0.5) { "In any order" } else { "In either order" }, inner)
      )
    }
    17 | 18 => @branch(inner, edit numbering)
    19 | 20 if context.allows_clauses => @guard(inner, edit numbering)
    21 => @for_each(Context { ..inner, is_in_loop: true })
    22 | 23 => @repeat(Context { ..inner, is_in_loop: true })
    else => @call()
  }

  Step { line, is_inline, kind }
}

fn Writer.queueing(edit self, context: Context) -> Kind {
  match @rng.below(20) {
    0..=3 => @said("Perform a microtask checkpoint", :checkpoint)
    4..=9 => :microtask(@queued("Queue a microtask", context))
    else => {
      is_named = @rng.chance(if @uses_replies { 0.8 } else { 0.98 })
      source: Formula = if is_named {
        :literal(:word("\"{@rng.below(3)}\""))
      } else {
        :variable(:x)
      }

      :task(source, @queued("Queue a task on {source.prose()}", context))
    }
  }
}

fn Writer.queued(edit self, words: Str, context: Context) -> List<Step> {
  first_line = @lines.size - 1
  steps = @body(words, Context { ..context, is_in_loop: false })
  for edit line in @lines[first_line..] { line.is_queued = true }

  // A trace shows these when they run, even if they share the line that queued them.
  steps.map(step => Step { ..step, is_inline: false })
}

// Writes the start of a step that gives a variable a value.
fn Writer.target(edit self) -> Name {
  if @has_queues and @rng.chance(0.4) {
    @say("Set total to ")
    return :total
  }

  name: Name = if @rng.chance(0.7) { :x } else { :y }
  is_set = @names.has(name) and @rng.chance(0.5)
  @say(if is_set { "Set {name.name} to " } else { "Let {name.name} be " })
  @names.push_unique(name)
  name
}

fn Writer.assign(edit self) -> Kind {
  formula = draw_number(edit @rng, @names)
  name = @target()
  @said(formula.prose(), :assign(name, formula))
}

fn Writer.append(edit self) -> Kind {
  item = draw_number(edit @rng, @names)
  list: Name = if @has_queues and @rng.chance(0.4) {
    :history
  } else if @rng.chance(0.95) {
    :log
  } else {
    :x
  }

  @said("Append {item.prose()} to {list.name}", :append(item, list))
}

fn Writer.call(edit self) -> Kind {
  is_named = @rng.chance(if @uses_replies { 0.95 } else { 0.98 })
  callback: Formula = if is_named { :literal(:word("\"{@rng.below(2)}\"")) } else { :variable(:x) }
  arguments = List.filled_by(@rng.below(3), _ => draw_formula(edit @rng, @names))
  target = if @rng.chance(if @uses_replies { 0.8 } else { 0.3 }) { @target() } else { none }
  @say("{if target is none { "Call" } else { "the result of calling" }} {callback.prose()}")
  if not arguments.is_empty() {
    @say(" with {arguments.map(each => each.prose()).join(", ")}")
  }

  @said("", :call(callback, arguments, target))
}

// This comes to an end, unless other steps keep lowering x.
fn Writer.recur(edit self, line: Int) -> Kind {
  question = Question.compare(:variable(:x), "is less than", :literal(:number(2)))
  @say("If {question.prose()}, ")
  kind = @run_helper(:sum(:variable(:x), false, :literal(:number(1))))
  :branch(question, [Step { line, is_inline: true, kind }], none)
}

fn Writer.run_helper(edit self, x: Formula) -> Kind {
  log = draw_list(edit @rng, @names)
  target = if @rng.chance(0.5) { @target() } else { none }
  verb = if target is none { "Run" } else { "the result of running" }
  @said("{verb} helper with {x.prose()}, {log.prose()}", :run_helper(x, log, target))
}

fn Writer.exit(edit self) -> Kind {
  formula = draw_formula(edit @rng, @names)
  match @rng.below(8) {
    0 => @said("Return", :exit(:literal(:word("undefined"))))
    1 => @said("Abort these steps", :exit(:literal(:word("undefined"))))
    else => @said("Return {formula.prose()}", :exit(formula))
  }
}

fn Writer.throw(edit self) -> Kind {
  error = draw_number(edit @rng, @names)
  @said("Throw {error.prose()}", :throw(error))
}

fn Writer.branch(edit self, context: Context, edit numbering: Numbering) -> Kind {
  question = draw_question(edit @rng, @names)
  body = @body("If {question.prose()}", context)
  if not context.allows_clauses or @rng.chance(0.3) { return :branch(question, body, none) }
  line = @start_clause(context, edit numbering)
  if @rng.chance(0.6) {
    otherwise = @body_before("Otherwise", context, edit numbering)
    return :branch(question, body, Clause { line, body: otherwise })
  }

  @say("Otherwise, ")
  next = Step { line, is_inline: true, kind: @branch(context, edit numbering) }
  :branch(question, body, Clause { line, body: [next] })
}

fn Writer.guard(edit self, context: Context, edit numbering: Numbering) -> Kind {
  body = @body("Try", context)
  var catches = List<Catch>()
  for _ in 0..@rng.between(1, 3) {
    line = @start_clause(context, edit numbering)
    named = List.filled_by(@rng.below(3), _ => draw_datum(edit @rng))
    errors = if named.is_empty() { none } else { named }
    names_error = @rng.chance(0.5)
    caught = errors?.map(error => error.prose()).join(" or ") else "any error"
    words = if names_error { "Catch {caught} as x" } else { "Catch {caught}" }
    catches.push(Catch {
      errors,
      names_error,
      clause: Clause { line, body: @body(words, context) },
    })
  }

  :guard(body, catches)
}

fn Writer.repeat(edit self, context: Context) -> Kind {
  if @rng.chance(0.3) {
    return :repeat(:joined("and", []), @body("While true", context))
  }

  question = draw_question(edit @rng, @names)
  :repeat(question, @body("While {question.prose()}", context))
}

fn Writer.for_each(edit self, context: Context) -> Kind {
  is_unordered = @rng.chance(0.5)
  order = if is_unordered { " in any order" } else { "" }
  list = draw_list(edit @rng, @names)
  :for_each(list, is_unordered, @body("For each x of {list.prose()}{order}", context))
}

// The parser refuses "For each …, in any order", which is ambiguous.
fn Writer.follows_for_each(self) -> Bool { @lines[@lines.size - 1].wording.contains("For each") }

// Writes `words`, and then either one more step on the same line, or substeps.
fn Writer.body(edit self, words: Str, context: Context) -> List<Step> {
  var unused = Numbering {}
  @body_before(words, Context { ..context, allows_clauses: false }, edit unused)
}

fn Writer.body_before(
  edit self,
  words: Str,
  context: Context,
  edit numbering: Numbering,
) -> List<Step> {
  if @rng.chance(0.5) { return @substeps(words, context) }
  @say(if @rng.chance(0.8) { "{words}, " } else { "{words}, then " })
  [@step(context, edit numbering)]
}

fn Writer.substeps(
  edit self,
  words: Str,
  context: Context,
  needs_alternative: Bool = false,
) -> List<Step> {
  @say("{words}:")
  line = @lines[@lines.size - 1]
  numbering = Numbering { indent: "{line.indent}  ", prefix: "{line.number}." }
  @block(Context { ..context, allows_clauses: true }, numbering, needs_alternative)
}
