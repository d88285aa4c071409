// What a step needs to know about values that may have a `?` in them. Each question is answered
// alike for all that the `?` may still be, or else it fails with a Doubt. The values have to be
// resolved.
import ./knowledge { Assumption, Knowledge }
import ./values { Value, pair_up }

// The step has to be tried again, under each of these. Between them they cover every value that the
// step can use.
pub data Doubt { options: List<Assumption> }

pub fn are_equal(known: Knowledge, left: Value, right: Value) -> Bool {
  if left is :list(items) and right is :list(others) {
    return left.could_be(right)
      and pair_up(items, others, (item, other) => are_equal(known, item, other))
  }

  if left is not :unknown(_) and right is not :unknown(_) { return left == right }
  if left == right { return true }
  if known.tells_apart(left, right) { return false }
  same = making_equal(known, left, right) else making_equal(known, right, left) else return false
  fail Doubt { options: [:differ(left, right), same] }
}

fn making_equal(known: Knowledge, value: Value, other: Value) -> Assumption? {
  :unknown(unknown) = value else return none
  :holds(unknown.hole, :exactly(try known.solution(unknown.value, other)))
}

// Whether a list can hold the value.
pub fn is_item(known: Knowledge, value: Value) -> Bool {
  :unknown(unknown) = value else return value is not :list(_)
  if known.fact(unknown.hole) is :anything { fail Doubt { options: [:holds(unknown.hole, :item)] } }
  true
}
