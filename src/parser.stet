// Turns the prose of each numbered step into an action.
import ./outline { Item, Outline, max_nesting }
import ./phrases { Scope }
import ./sentence { Sentence, SyntaxError, note_start }
import ./standard {
  Action, Algorithm, AlgorithmId, BlockId, Condition, Handler, Iteration, Standard, Step, Variable,
}
import ./values { Value }

// Parses the steps of one algorithm, and adds their blocks to `standard`.
type Parser {
  standard: Standard,
  algorithm: AlgorithmId,
  scope: Scope,
  is_in_loop: Bool = false,
  is_queued: Bool = false,
}

// A step that's being read. `wording` is all that it says, and `children` has the substeps that
// nothing has claimed yet.
type Line { number: Frozen<Text>, wording: Frozen<Text>, sentence: Sentence, children: List<Item> }

pub fn parse(source: Str) -> Standard {
  Outline { shared_lines, sections } = outline.parse(source)
  if sections.is_empty() {
    fail SyntaxError { line: 1, message: "the text has no algorithms" }
  }

  var outer = Scope()
  var standard = Standard {
    shared_values: shared_lines.map(line => parse_shared(line, edit outer)),
  }

  // Every heading is read first, since a step may run an algorithm that comes later.
  scopes = sections.map(section => declare(edit standard, section.heading, outer))
  for index, section in take sections {
    algorithm = AlgorithmId.at(standard.algorithms, index)
    var parser = Parser { standard, algorithm, scope: scopes[index] }
    steps = parser.steps(section.items)
    standard = take parser.standard
    standard.blocks[standard.algorithms[algorithm].body] = steps
    standard.algorithms[algorithm].variable_count = parser.scope.count()
  }

  standard
}

// Introduces a shared variable, and returns its first value.
fn parse_shared(take line: Sentence, edit scope: Scope) -> Value {
  line.need("shared")
  scope.share(edit line)
  line.need("is")
  value = line.value()
  line.eat(".")
  line.need_end()
  value
}

// Adds an algorithm that has no steps yet, and returns `outer` with its parameters added.
fn declare(edit standard: Standard, heading: Sentence, outer: Scope) -> Scope {
  (name, parameters) = parse_heading(heading, outer)
  if standard.by_name.has(name) {
    fail heading.error("there's already an algorithm named `{name}`")
  }

  count = parameters.count()
  body = standard.add_block([])
  standard.algorithms.push(Algorithm { name, parameter_count: count, variable_count: count, body })
  standard.by_name[name] = AlgorithmId.at(standard.algorithms, standard.algorithms.size - 1)
  parameters
}

fn parse_heading(take heading: Sentence, outer: Scope) -> (Text, Scope) {
  heading.need("to")
  name = heading.algorithm_name()
  var parameters = copy outer, has_more = heading.eat("given") or heading.eat(", given")
  while has_more {
    start = copy heading
    slot = parameters.count()
    if parameters.declare(edit heading).slot != slot {
      fail start.error("this name is given twice")
    }

    has_more = heading.eat(",")
  }

  heading.need(":")
  heading.need_end()
  (name, parameters)
}

fn Line.new(take item: Item) -> Line {
  Item { number, sentence, children } = take item
  wording: Text = sentence.rest().trim_end()
  Line { number: Frozen.of(number), wording: Frozen.of(wording), sentence, children }
}

fn Line.finish(edit self) {
  @sentence.eat(".")
  @sentence.need_end()
  if not @children.is_empty() { fail @sentence.error("this step can't have substeps") }
}

fn Parser.steps(edit self, take items: List<Item>) -> List<Step> {
  var steps = List<Step>()
  items.reverse()
  while items.pop() is some(item) {
    var line = Line(item)
    steps.push(@step(edit line, edit items))
    line.finish()
  }

  steps
}

// `following` has the later steps of the block, with the next one last. A step takes from it the
// clauses that belong to it.
fn Parser.step(edit self, edit line: Line, edit following: List<Item>) -> Step {
  max_depth max_nesting

  action = @action(edit line, edit following)
  @labeled(line, action)
}

fn Parser.labeled(self, line: Line, take action: Action) -> Step {
  Step {
    algorithm: @algorithm,
    number: line.number,
    line: line.sentence.line,
    wording: line.wording,
    action,
  }
}

fn Parser.action(edit self, edit line: Line, edit following: List<Item>) -> Action {
  if line.sentence.eat("if") { return @branch(edit line, edit following) }
  if line.sentence.eat("try") { return @guard(edit line, edit following) }
  if line.sentence.eat("while") { return @repeat(edit line) }
  if line.sentence.eat("for each") { return @for_each(edit line) }
  if line.sentence.eat("optionally") { return :optionally(@body(edit line)) }
  if line.sentence.eat("queue a task on") { return @queue_task(edit line) }
  if line.sentence.eat("queue a microtask") { return :queue_microtask(@queued_body(edit line)) }
  if line.sentence.eat("do one of") { return @one_of(edit line) }
  if line.sentence.eat("in any order") or line.sentence.eat("in either order") {
    return @any_order(edit line)
  }

  @simple_action(edit line.sentence)
}

fn Parser.one_of(edit self, edit line: Line) -> Action {
  alternatives = @members(edit line)
    else fail line.sentence.error("expected an alternative below this, and a note isn't one")
  :one_of(alternatives)
}

fn Parser.any_order(edit self, edit line: Line) -> Action {
  if @members(edit line) is some(members) { :any_order(members) } else { :nothing }
}

// Reads a group's substeps. A note grants nothing, so it's no member, and there may be none left.
fn Parser.members(edit self, edit line: Line) -> BlockId? {
  var steps = @substeps(edit line)
  steps.retain(step => step.action is not :note)
  if steps.is_empty() { none } else { @standard.add_block(steps) }
}

fn Parser.branch(edit self, edit line: Line, edit following: List<Item>) -> Action {
  condition = @scope.condition(edit line.sentence)
  body = @body(edit line)
  var clause = next_clause(edit following, "otherwise") else return :branch(condition, body, none)

  // An `Otherwise, if` may have an `Otherwise` of its own.
  otherwise = @body_before(edit clause, edit following)
  :branch(condition, body, @add_clause(clause, otherwise))
}

fn Parser.guard(edit self, edit line: Line, edit following: List<Item>) -> Action {
  body = @body(edit line)
  var handlers = List<Handler>()
  loop {
    var clause = next_clause(edit following, "catch") else break
    errors = caught_errors(edit clause.sentence)
    target = if clause.sentence.eat("as") { @scope.declare(edit clause.sentence) } else { none }
    recovery = @body(edit clause)
    handlers.push(Handler { errors, target, clause: @add_clause(clause, recovery) })
  }

  if handlers.is_empty() {
    fail line.sentence.error("`Try` has to start a step, and the next step has to be a `Catch`")
  }

  :guard(body, handlers)
}

fn caught_errors(edit sentence: Sentence) -> List<Value>? {
  if sentence.eat("any error") { return none }
  var errors = List<Value>()
  while errors.is_empty() or sentence.eat("or") {
    errors.push(
      sentence.literal() else fail sentence.error("expected an error in quotes, or `any error`")
    )
  }

  errors
}

// Takes the next step that isn't a note if it starts with `keyword`, and reads past that. The notes
// before it are then dropped.
fn next_clause(edit following: List<Item>, keyword: Str) -> Line? {
  from following

  at = try following.find_last_where(item => not is_note(item))
  if not following[at].sentence.starts_with(keyword) { return none }

  // These notes never become steps, but one that could hide a line still has to be refused.
  for note in reverse following[at + 1..] { note.sentence.check_note() }
  following.truncate(at + 1)
  var line = Line(try following.pop())
  line.sentence.eat(keyword)
  line
}

// One that has substeps is left to be refused, or they'd be lost with it.
fn is_note(item: Item) -> Bool {
  item.sentence.starts_with(note_start) and item.children.is_empty()
}

fn Parser.add_clause(edit self, take line: Line, body: BlockId) -> BlockId {
  line.finish()
  @standard.add_block([@labeled(line, :clause(body))])
}

fn Parser.repeat(edit self, edit line: Line) -> Action {
  condition: Condition = if line.sentence.starts_with("true :")
      or line.sentence.starts_with("true ,") {
    line.sentence.eat("true")
    :all_of([])
  } else {
    @scope.condition(edit line.sentence)
  }

  :repeat(condition, @loop_body(edit line))
}

fn Parser.for_each(edit self, edit line: Line) -> Action {
  item = @scope.declare(edit line.sentence)
  line.sentence.need("of")
  list = @scope.expression(edit line.sentence)
  is_unordered = line.sentence.eat("in any order")

  // Would that free the order of the items, or of the substeps?
  if line.sentence.starts_with(", in any order") or line.sentence.starts_with(", in either order") {
    fail line.sentence.error("for items in any order, leave out this comma")
  }

  :for_each(list, Iteration { item, is_unordered, body: @loop_body(edit line) })
}

fn Parser.loop_body(edit self, edit line: Line) -> BlockId {
  was_in_loop = replace(edit @is_in_loop, true)
  body = @body(edit line)
  @is_in_loop = was_in_loop
  body
}

fn Parser.queue_task(edit self, edit line: Line) -> Action {
  source = @scope.expression(edit line.sentence)
  :queue_task(source, @queued_body(edit line))
}

// Queued steps run apart from the line that queues them, so they can't leave a loop around it, and
// a trace has to show them again.
fn Parser.queued_body(edit self, edit line: Line) -> BlockId {
  was_in_loop = replace(edit @is_in_loop, false)
  was_queued = replace(edit @is_queued, true)
  body = @body(edit line)
  @is_in_loop = was_in_loop
  @is_queued = was_queued
  @standard.blocks[body][0].is_inline = false
  body
}

// Reads an action that holds no other steps.
fn Parser.simple_action(edit self, edit sentence: Sentence) -> Action {
  if sentence.eat_note() { return :note }
  if sentence.eat("do nothing") { return :nothing }
  if sentence.eat("perform a microtask checkpoint") { return :checkpoint }
  if sentence.eat("let") {
    target = @scope.declare(edit sentence)
    sentence.need("be")
    return @assignment(edit sentence, target)
  }

  if sentence.eat("set") {
    target = @scope.variable(edit sentence)
    sentence.need("to")
    return @assignment(edit sentence, target)
  }

  if sentence.eat("append") {
    item = @scope.expression(edit sentence)
    sentence.need("to")
    return :append(item, @scope.variable(edit sentence))
  }

  if sentence.eat("call") { return @call(edit sentence, none) }
  if sentence.eat("run") { return @run(edit sentence, none) }
  if sentence.eat("throw") { return :throw(@scope.expression(edit sentence)) }
  if sentence.eat("abort these steps") { return :exit(:literal(:undefined)) }
  if sentence.eat("return") {
    is_bare = sentence.is_at_end() or sentence.starts_with(".")
    return :exit(if is_bare { :literal(:undefined) } else { @scope.expression(edit sentence) })
  }

  if @is_in_loop and sentence.eat("break") { return :break_loop }
  if @is_in_loop and sentence.eat("continue") { return :continue_loop }
  fail sentence.error(@complaint_about(sentence))
}

// Says why a sentence isn't a step here.
fn Parser.complaint_about(self, sentence: Sentence) -> Text {
  if sentence.starts_with("otherwise") {
    return "`Otherwise` has to follow a step that starts with `If`"
  }

  if sentence.starts_with("catch") { return "`Catch` has to follow a step that starts with `Try`" }
  if sentence.starts_with("break") or sentence.starts_with("continue") {
    return "this step has to be inside a loop{if @is_queued { " of the queued steps" } else { "" }}"
  }

  "expected a step, such as `Call`, `Let`, `Return` or `Optionally`"
}

fn Parser.assignment(self, edit sentence: Sentence, target: Variable) -> Action {
  if sentence.eat("the result of calling") { return @call(edit sentence, target) }
  if sentence.eat("the result of running") { return @run(edit sentence, target) }
  :assign(target, @scope.expression(edit sentence))
}

fn Parser.call(self, edit sentence: Sentence, target: Variable?) -> Action {
  callback = @scope.expression(edit sentence)
  :call(callback, @scope.arguments(edit sentence), target)
}

fn Parser.run(self, edit sentence: Sentence, target: Variable?) -> Action {
  start = copy sentence
  name = sentence.algorithm_name()
  arguments = @scope.arguments(edit sentence)
  algorithm = @standard.resolve(name, arguments.size) catch e { fail start.error(e.message) }
  :run(algorithm, arguments, target)
}

// Reads either a comma and one more step on the same line, or a colon and substeps.
fn Parser.body(edit self, edit line: Line) -> BlockId {
  var no_clauses = List<Item>()
  @body_before(edit line, edit no_clauses)
}

fn Parser.body_before(edit self, edit line: Line, edit following: List<Item>) -> BlockId {
  has_comma = line.sentence.eat(", then") or line.sentence.eat(",")
  if line.sentence.starts_with(":") {
    steps = @substeps(edit line)
    return @standard.add_block(steps)
  }

  if not has_comma {
    fail line.sentence.error("expected `,` and a step, or `:` and substeps")
  }

  step = @step(edit line, edit following)
  @standard.add_block([Step { ..step, is_inline: true }])
}

fn Parser.substeps(edit self, edit line: Line) -> List<Step> {
  line.sentence.need(":")
  line.sentence.need_end()
  if line.children.is_empty() {
    fail line.sentence.error("expected indented substeps below this")
  }

  @steps(replace(edit line.children, []))
}
