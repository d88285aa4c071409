// A transcribed text, once it has been parsed.
import ./values { Value, bytes_per_part }

// Steps refer to these by position, so that a paused run is a small value that can be compared.
pub type AlgorithmId = index of Standard.algorithms
pub type BlockId = index of Standard.blocks

// `shared_values` has the first value of each shared variable.
pub data Standard {
  shared_values: List<Value> = [],
  algorithms: List<Algorithm> = [],
  by_name: Map<Text, AlgorithmId> = Map(),
  blocks: List<List<Step>> = [],
}

// The parameters are an algorithm's first variables.
pub data Algorithm { name: Text, parameter_count: Size, variable_count: Size, body: BlockId }

pub data Place { block: BlockId, index: Size }

// A line such as "2. Optionally, return." is two steps that share one number and wording, of which
// the inner one is inline, unless it's queued.
pub data Step {
  algorithm: AlgorithmId,
  number: Frozen<Text>,
  line: Int,
  wording: Frozen<Text>,
  action: Action,
  is_inline: Bool = false,
}

pub type Action =
  | note
  | nothing
  | assign(Variable, Expression)
  | append(Expression, list: Variable)
  | call(callback: Expression, arguments: List<Expression>, target: Variable?)
  | run(AlgorithmId, arguments: List<Expression>, target: Variable?)
  | exit(Expression)
  | throw(Expression)
  | branch(Condition, body: BlockId, otherwise: BlockId?)
  | guard(body: BlockId, List<Handler>)
  | clause(BlockId)  // an `Otherwise` or a `Catch`, which only its `If` or `Try` leads to
  | repeat(Condition, body: BlockId)
  | for_each(list: Expression, Iteration)
  | break_loop
  | continue_loop
  | optionally(BlockId)
  | one_of(BlockId)
  | any_order(BlockId)
  | queue_task(source: Expression, BlockId)
  | queue_microtask(BlockId)
  | checkpoint

// A `Catch`. `errors` is none if it catches any error.
pub data Handler { errors: List<Value>?, target: Variable?, clause: BlockId }

pub fn Handler.catches(self, error: Value) -> Bool { @errors?.has(error) else true }

// Measures roughly how much memory a copy takes.
pub fn Handler.part_count(self) -> Int {
  1 + (@errors?.sum(error => error.part_count()) else 0) + (@target?.part_count() else 0)
}

pub data Iteration { item: Variable, is_unordered: Bool, body: BlockId }

// Shared variables have their own slots, apart from any algorithm's.
pub data Variable { name: Frozen<Text>, slot: Size, is_shared: Bool }

// Only a long name counts, since whatever holds the variable is a part already.
pub fn Variable.part_count(self) -> Int { @name.size / bytes_per_part }

pub type Expression = literal(Value) | variable(Variable) | sum(List<Term>) | list(List<Expression>)

pub data Term { is_subtracted: Bool, operand: Expression }

pub type Condition =
  | compare(Expression, Relation, Expression)
  | all_of(List<Condition>)
  | any_of(List<Condition>)

// The parser takes the first phrase that fits, so "is" comes after the longer ones.
pub table Relation | phrase: Str {
  less             | "is less than"
  greater          | "is greater than"
  at_most          | "is at most"
  at_least         | "is at least"
  differs          | "is not"
  equals           | "is"
  contains         | "contains"
  lacks            | "does not contain"
}

pub fn Standard.step(self, place: Place) -> read Step { @blocks[place.block][place.index] }

pub fn Standard.add_block(edit self, take steps: List<Step>) -> BlockId {
  @blocks.push(steps)
  BlockId.at(@blocks, @blocks.size - 1)
}

pub fn Standard.places(self, block: BlockId) -> List<Place> {
  List.filled_by(@blocks[block].size, index => Place { block, index })
}

pub data BadReference { message: Text }

// Finds an algorithm that's to be run with this many arguments.
pub fn Standard.resolve(self, name: Str, argument_count: Size) -> AlgorithmId {
  id = @by_name.get(name)
    else fail BadReference { message: "the text has no algorithm named `{name}`" }
  needed = @algorithms[id].parameter_count
  if argument_count != needed {
    arguments = needed.with_noun("argument", "arguments")
    fail BadReference { message: "`{name}` takes {arguments}, not {argument_count}" }
  }

  id
}
