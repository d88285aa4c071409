// What a run has assumed about the replies that weren't recorded. A `?` stays open for as long as
// it can, so that one attempt stands for all the values that the text hasn't told apart.
//
// A hole is *settled* once it's known to hold exactly one value, and is *open* until then. That
// value may be another `?`, or a list of them, so a value *depends* on its own holes and on those
// of whatever they're settled as.
import ./ranges { Range }
import ./values { Hole, Unknown, Value, pair_up }

// What a hole holds.
pub type Fact =
  | anything
  | item  // anything but a list
  | number(Range)
  | string
  | list(min_size: Size)
  | exactly(Value)

pub type Assumption = holds(Hole, Fact) | differ(Value, Value)

// Two values that aren't equal, as they were when that was assumed. `left` precedes `right`.
pub data Difference { left: Value, right: Value }

pub fn holds_number(hole: Hole, range: Range) -> Assumption {
  :holds(hole, if range.size() == 1 { :exactly(:number(range.low)) } else { :number(range) })
}

// Both lists are sorted, so that runs which assumed the same things come to the same state.
pub type Knowledge {
  facts: List<(Hole, Fact)> = [],
  pub readonly differences: List<Difference> = [],
}

pub fn Knowledge.new() -> Knowledge { Knowledge {} }

pub fn Knowledge.is_empty(self) -> Bool { @facts.is_empty() and @differences.is_empty() }

pub fn Knowledge.fact(self, hole: Hole) -> Fact {
  if @recorded(hole) is some(fact) { return fact }
  if hole.item == 0 { :anything } else { :item }
}

fn Knowledge.recorded(self, hole: Hole) -> read Fact? {
  entry = try @facts.get(@facts.partition_point(entry => entry.0 < hole))
  if entry.0 == hole { entry.1 } else { none }
}

fn Knowledge.record(edit self, hole: Hole, take fact: Fact) {
  at = @facts.partition_point(entry => entry.0 < hole)
  if at < @facts.size and @facts[at].0 == hole {
    @facts[at].1 = fact
  } else {
    @facts.insert(at, (hole, fact))
  }
}

// Returns a value with each `?` that has been settled filled in.
pub fn Knowledge.resolved(self, value: Value) -> Value {
  match @resolved_shallowly(value) {
    :list(items) => :list(items.map(item => @resolved_shallowly(item)))
    other => other
  }
}

// Fills in a value that's itself a settled `?`, but leaves a list's items as they are.
fn Knowledge.resolved_shallowly(self, value: Value) -> Value {
  :unknown(unknown) = value else return value
  some(:exactly(settled)) = @recorded(unknown.hole) else return value
  @resolved_shallowly(unknown.given(settled))
}

// Returns the items of a list, or of a `?` that's settled as one, without copying or resolving
// them.
fn Knowledge.list_items(self, value: Value) -> [Value]? {
  if value is :unknown(unknown) and @recorded(unknown.hole) is some(:exactly(settled)) {
    return @list_items(settled)
  }

  if value is :list(items) { items } else { none }
}

// Measures values as `resolved` would give them, without building those. Many values may stand for
// one long list, which nothing has paid for yet, so a ruler goes through each list only once.
pub type Ruler { known: read Knowledge, lists: Map<Hole, Size> = Map() }

pub fn Knowledge.ruler(self) -> Ruler { Ruler { known: self } }

pub fn Ruler.measure(edit self, value: Value) -> Size {
  known = @known
  if known.facts.is_empty() { return value.part_count() }
  match value {
    :unknown(unknown) if known.recorded(unknown.hole) is some(:exactly(settled)) => {
      if @lists.get(unknown.hole) is some(parts) { return parts }
      parts = 1 + @measure(settled)
      if settled is :list(_) { @lists[unknown.hole] = parts }
      parts
    }
    :list(items) => 1 + items.sum(item => @measure(item))
    else => value.part_count()
  }
}

pub fn Knowledge.part_count(self) -> Size {
  var parts = @facts.size, ruler = @ruler()
  for (_, fact) in @facts {
    if fact is :exactly(settled) { parts += ruler.measure(settled) }
  }

  for pair in @differences {
    parts += ruler.measure(pair.left) + ruler.measure(pair.right)
  }

  parts
}

pub fn Assumption.part_count(self) -> Size {
  match self {
    :holds(_, :exactly(value)) => 1 + value.part_count()
    :holds(_, _) => 1
    :differ(left, right) => left.part_count() + right.part_count()
  }
}

// Whether it's been assumed of just these two values that they differ.
pub fn Knowledge.tells_apart(self, left: Value, right: Value) -> Bool {
  if right.precedes(left) { return @tells_apart(right, left) }
  @differences.get(@position(left, right)) is some(pair)
    and pair.left == left
    and pair.right == right
}

// Returns where a difference belongs. Its left is a `?`, so few large values have to be compared.
fn Knowledge.position(self, left: Value, right: Value) -> Size {
  @differences.partition_point(pair => {
    if pair.left == left { pair.right.precedes(right) } else { pair.left.precedes(left) }
  })
}

// Returns what an open `?` has to hold to be equal to a value, or none if it can't hold that. Of
// two `?`s, only the one that may be more things can hold the other.
pub fn Knowledge.solution(self, unknown: Unknown, value: Value) -> Value? {
  other: Fact = match value {
    :unknown(second) => @fact(second.hole)
    :list(items) => :list(items.size)
    :string(_) => :string
    else => :item
  }

  is_possible = match @fact(unknown.hole) {
    :anything => true
    :item => other is not :anything | :list(_)
    :string => other is :string
    :list(min_size) => value is :list(items) and items.size >= min_size
    :number(range) => {
      :number(number) = value else return none
      return :number((try range.giving(unknown.scale, unknown.offset, number, number)).low)
    }
    :exactly(_) => panic("a `?` that's settled has been resolved")
  }

  if is_possible { value } else { none }
}

// Returns none if the assumption contradicts an earlier one.
pub fn Knowledge.assuming(take self, assumption: Assumption) -> Knowledge? {
  match assumption {
    :holds(hole, fact) => @record(hole, fact)
    :differ(one, other) => {
      (left, right) = if one.precedes(other) { (one, other) } else { (other, one) }
      @differences.insert(@position(left, right), Difference { left, right })
    }
  }

  if @is_consistent() { self } else { none }
}

// The most values that the differences could rule out for each open number.
pub fn Knowledge.ruled_out(self) -> Map<Hole, Int> {
  var counts = Map<Hole, Int>(), lists = Map<Hole, Set<Hole>>()
  for pair in @differences {
    var numbers = @numbers_in(pair.left, edit lists)
    numbers.add_all(@numbers_in(pair.right, edit lists))
    for hole in numbers { counts.increment(hole) }
  }

  counts
}

// Returns the open numbers that a value depends on. Like a Ruler, it reads each list once.
fn Knowledge.numbers_in(self, value: Value, edit lists: Map<Hole, Set<Hole>>) -> Set<Hole> {
  var numbers = Set<Hole>()
  if value is :list(items) {
    for item in items { numbers.add_all(@numbers_in(item, edit lists)) }
  }

  :unknown(unknown) = value else return numbers
  if lists.get(unknown.hole) is some(found) { return found }
  match @recorded(unknown.hole) {
    some(:number(_)) => numbers.add(unknown.hole)
    some(:exactly(settled)) => {
      numbers = @numbers_in(settled, edit lists)
      if settled is :list(_) { lists[unknown.hole] = numbers }
    }
    else => {}
  }

  numbers
}

// Finds a number that might have no value left. If there's none, some values meet all that's known,
// and still do after any match that's accepted: each hole in turn has one to spare.
pub fn Knowledge.crowded(self) -> Hole? {
  for hole, count in @ruled_out() {
    if @fact(hole) is :number(range) and range.size() <= count { return hole }
  }

  none
}

// Returns what's known once a run's values have been seen as these, or none if they can't be.
pub fn Knowledge.matching(take self, own: [Value], seen: [Value]) -> Knowledge? {
  var shown = Map<Hole, Value>()
  if not @match_all(own, seen, edit shown) { return none }

  // A line may show very many holes, in any order, so they're recorded all at once.
  @facts.retain(entry => not shown.has(entry.0))
  for hole, value in take shown { @facts.push((hole, :exactly(value))) }
  @facts.sort_by(entry => entry.0)
  if @is_consistent() { self } else { none }
}

fn Knowledge.match_all(self, own: [Value], seen: [Value], edit shown: Map<Hole, Value>) -> Bool {
  pair_up(own, seen, (value, other) => @match_one(value, other, edit shown))
}

// `shown` has what the line has settled so far.
fn Knowledge.match_one(self, own: Value, seen: Value, edit shown: Map<Hole, Value>) -> Bool {
  if seen is :unknown(_) { return true }
  match @resolved_shallowly(own) {
    :unknown(unknown) if shown.get(unknown.hole) is some(settled) =>
      @match_one(unknown.given(settled), seen, edit shown)
    :unknown(unknown) => {
      shown[unknown.hole] = @solution(unknown.value, unknown.hole.marking(seen)) else return false
      true
    }
    :list(items) => seen is :list(others) and @match_all(items, others, edit shown)
    other => other == seen
  }
}

// Forgets the holes that a run no longer has, so that runs which differ only in what those held can
// go on as one. Such a hole can still be made to differ from any other value.
pub fn Knowledge.keeping(take self, take holes: Set<Hole>) -> Knowledge {
  // Two lists may have that hole in the same place, and so have to differ in another.
  for pair in @differences {
    if @list_items(pair.left) is not none
        and @list_items(pair.right) is not none
        and @may_meet(pair) {
      holes.add_all(@dependencies(pair))
    }
  }

  differences =
    @differences.filter(pair => @may_meet(pair) and holes.has_all(@open_dependencies(pair)))
  for pair in differences { holes.add_all(@dependencies(pair)) }
  Knowledge { facts: @facts.filter(entry => holes.has(entry.0)), differences }
}

fn Knowledge.may_meet(self, pair: Difference) -> Bool {
  @resolved(pair.left).could_be(@resolved(pair.right))
}

// Returns each hole that any fact or difference mentions.
pub fn Knowledge.mentioned_holes(self) -> Set<Hole> {
  var holes = Set<Hole>()
  for (hole, _) in @facts { @add_dependencies(hole.value(), edit holes) }
  for pair in @differences { holes.add_all(@dependencies(pair)) }
  holes
}

// Returns the holes that either side of a difference depends on.
fn Knowledge.dependencies(self, pair: Difference) -> Set<Hole> {
  var holes = Set<Hole>()
  @add_dependencies(pair.left, edit holes)
  @add_dependencies(pair.right, edit holes)
  holes
}

// Returns just the open ones of a difference's dependencies.
pub fn Knowledge.open_dependencies(self, pair: Difference) -> Set<Hole> {
  @dependencies(pair).filter(hole => @recorded(hole) is not some(:exactly(_)))
}

// Adds the holes that a value depends on.
pub fn Knowledge.add_dependencies(self, value: Value, edit holes: Set<Hole>) {
  match value {
    :unknown(unknown) => {
      is_new = holes.add(unknown.hole)
      if is_new and @recorded(unknown.hole) is some(:exactly(settled)) {
        @add_dependencies(settled, edit holes)
      }
    }
    :list(items) => for item in items { @add_dependencies(item, edit holes) }
    else => {}
  }
}

fn Knowledge.is_consistent(self) -> Bool {
  not @differences.any(pair => @are_same(pair.left, pair.right))
}

// Whether two values are equal whatever the open holes hold.
fn Knowledge.are_same(self, left: Value, right: Value) -> Bool {
  first = @list_items(left)
  second = @list_items(right)
  if first is some(items) and second is some(others) {
    return pair_up(items, others, (item, other) => @are_same(item, other))
  }

  first is none and second is none and @resolved_shallowly(left) == @resolved_shallowly(right)
}
