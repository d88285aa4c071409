// What a step needs to know about values that may have a `?` in them. Each question is answered
// alike for all that the `?` may still be, or else it fails with a Doubt. The values have to be
// resolved.
import ./knowledge { Assumption, Fact, Knowledge, holds_number }
import ./ranges { Range, all_numbers }
import ./values { Hole, Unknown, Value, pair_up }

// The step has to be tried again, under each of these. Between them they cover every value that the
// step can use.
pub data Doubt { options: List<Assumption> }

pub fn are_equal(known: Knowledge, left: Value, right: Value) -> Bool {
  left == right
    or ((left.has_unknown() or right.has_unknown()) and may_be_equal(known, left, right))
}

// The values aren't spelled alike, and one has a `?`.
fn may_be_equal(known: Knowledge, left: Value, right: Value) -> Bool {
  if left is :list(items) and right is :list(others) {
    return left.could_be(right)
      and pair_up(items, others, (item, other) => are_equal(known, item, other))
  }

  if known.tells_apart(left, right) { return false }
  if is_open_number(known, left) and is_open_number(known, right) {
    return combined(known, left, right, -1).offset == 0
  }

  same = making_equal(known, left, right) else making_equal(known, right, left) else return false
  fail Doubt { options: [:differ(left, right), same] }
}

fn making_equal(known: Knowledge, value: Value, other: Value) -> Assumption? {
  :unknown(unknown) = value else return none
  :holds(unknown.hole, :exactly(try known.solution(unknown.value, other)))
}

// A step pays to read the wanted value once, so it isn't read again for each copy of a `?`, or at
// all if it's a list, which no item can be.
pub fn has_item(known: Knowledge, items: [Value], wanted: Value) -> Bool {
  if wanted is :list(_) { return false }

  // With no `?` there's nothing to ask. The search below would agree, but take twice as long.
  if wanted is not :unknown(_) and not items.any(item => item is :unknown(_)) {
    return items.has(wanted)
  }

  var asked = Set<Unknown>()
  items.any(item => {
    is_repeat = item is :unknown(unknown) and not asked.add(unknown.value)
    not is_repeat and are_equal(known, item, wanted)
  })
}

// Whether a list can hold the value.
pub fn is_item(known: Knowledge, value: Value) -> Bool {
  :unknown(unknown) = value else return value is not :list(_)
  fact = known.fact(unknown.hole)
  if fact is :anything { fail taking(unknown.hole, :item) }
  fact is not :list(_)
}

pub fn is_string(known: Knowledge, value: Value) -> Bool {
  :unknown(unknown) = value else return value is :string(_)
  fact = known.fact(unknown.hole)
  if fact is :anything | :item { fail taking(unknown.hole, :string) }
  fact is :string
}

// A `?` that's needed as a list is tried at each size in turn. This returns if it can't be one.
pub fn try_as_list(known: Knowledge, unknown: Unknown) {
  hole = unknown.hole
  size = match known.fact(hole) {
    :anything => 0
    :list(min_size) => min_size
    else => return
  }

  items = List.filled_by(size, index => hole.item_at(index))
  fail Doubt { options: [:holds(hole, :exactly(:list(items))), :holds(hole, :list(size + 1))] }
}

pub fn is_number(known: Knowledge, value: Value) -> Bool {
  :unknown(unknown) = value else return value is :number(_)
  if known.fact(unknown.hole) is :anything | :item {
    fail taking(unknown.hole, :number(all_numbers))
  }

  is_open_number(known, value)
}

fn is_open_number(known: Knowledge, value: Value) -> Bool {
  value is :unknown(unknown) and known.fact(unknown.hole) is :number(_)
}

// A `?` is taken to be a value that the step can use, since no run goes on with any other.
fn taking(hole: Hole, fact: Fact) -> Doubt { Doubt { options: [:holds(hole, fact)] } }

// Tries the values of a number one at a time, for want of a better way.
pub fn trying_each(known: Knowledge, hole: Hole) -> Doubt {
  Doubt { options: range_of(known, hole).parts().map(part => holds_number(hole, part)) }
}

fn range_of(known: Knowledge, hole: Hole) -> Range {
  :number(range) = known.fact(hole) else panic("it's been taken to be a number")
  range
}

// `offset + scale * hole`, which may not fit in 64 bits. The scale is 0 if there's no hole.
data Linear { hole: Hole?, scale: Int, offset: i128 }

fn Linear.new(number: Value) -> Linear {
  if number is :number(offset) { return Linear { hole: none, scale: 0, offset } }
  :unknown(unknown) = number else panic("it's a number")
  Linear { hole: unknown.hole, scale: unknown.scale, offset: unknown.offset }
}

// Returns `left + sign * right`, once that has at most one `?` in it, and that just once.
fn combined(known: Knowledge, left: Value, right: Value, sign: Int) -> Linear {
  (first, second) = (Linear(left), Linear(right))
  scale = first.scale + sign * second.scale
  if first.hole is some(one) and second.hole is some(other) and (one != other or scale != 0) {
    is_narrower = range_of(known, one).size() <= range_of(known, other).size()
    fail trying_each(known, if is_narrower { one } else { other })
  }

  hole = if scale == 0 { none } else { first.hole else second.hole }
  Linear { hole, scale, offset: first.offset + sign * second.offset }
}

// Adds or subtracts two numbers. It returns none if the result doesn't fit in 64 bits.
pub fn sum(known: Knowledge, left: Value, is_subtracted: Bool, right: Value) -> Value? {
  total = combined(known, left, right, if is_subtracted { -1 } else { 1 })
  hole = total.hole else return :number(try Int.of(total.offset))
  range = range_of(known, hole)
  fitting = try range.giving(total.scale, total.offset, all_numbers.low, all_numbers.high)
  if fitting != range {
    // If all of those were ruled out, the step would be a mistake.
    if fitting.size() <= (known.ruled_out().get(hole) else 0) { fail trying_each(known, hole) }
    fail Doubt { options: [holds_number(hole, fitting)] }
  }

  offset = Int.of(total.offset) else fail trying_each(known, hole)
  :unknown(Frozen.of(Unknown { hole, scale: total.scale, offset }))
}

pub fn is_less(known: Knowledge, left: Value, right: Value) -> Bool {
  if left is :number(first) and right is :number(second) { return first < second }
  gap = combined(known, left, right, -1)
  hole = gap.hole else return gap.offset < 0
  (range, widest) = (range_of(known, hole), all_numbers.size())
  below = range.giving(gap.scale, gap.offset, -widest, -1) else return false
  rest = range.giving(gap.scale, gap.offset, 0, widest) else return true
  fail Doubt { options: [holds_number(hole, below), holds_number(hole, rest)] }
}
