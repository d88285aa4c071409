import random
import ./observation

// Reads "a, b" as values. A `?` is the hole of line 2, or an item of it.
fn values(written: Str) -> List<Value> {
  events = observation.parse("run a\ncall \"b\" with {written}\nreturned").observation.events
  :call(call, _) = events[0] else panic("it's a call")
  call.arguments
}

fn hole() -> Value { Hole { line: 1 }.value() }

// Says what the hole is after it's been passed twice, and seen as these.
fn after_seeing(known: Knowledge, seen: Str) -> Text {
  learned = known.matching([hole(), hole()], values(seen)) else return "impossible"
  learned.resolved(hole()).written()
}

test "a ? is one value, however often it's seen" {
  expect after_seeing(Knowledge(), "?, ?") == "?"
  expect after_seeing(Knowledge(), "?, 1") == "1"
  expect after_seeing(Knowledge(), "1, 1") == "1"
  expect after_seeing(Knowledge(), "[?, 2, ?], [1, ?, ?]") == "[1, 2, ?]"
  expect after_seeing(Knowledge(), each("1, 2", `1, "1"`, "[?], 1", "[?], [?, ?]", "[1], [2]", "1"))
    == "impossible"
}

test "a ? can't be seen as what it's assumed not to be" {
  known = Knowledge().assuming(:differ(hole(), values("[1, 2]")[0])) else panic("it's the first")
  expect known.tells_apart(values("[1, 2]")[0], hole()) and not known.tells_apart(hole(), :null)
  expect after_seeing(known, "[1, ?], [?, 3]") == "[1, 3]"
  expect after_seeing(known, "[1, ?], [?, 2]") == "impossible"
}

test "an item can't be seen as a list" {
  known = Knowledge().assuming(:holds(Hole { line: 1 }, :item)) else panic("it's the first")
  expect after_seeing(known, "null, ?") == "null" and after_seeing(known, "[], ?") == "impossible"
}

test "the order of assumptions leaves no trace" {
  all: List<Assumption> = [
    :differ(hole(), :null),
    :differ(hole(), :number(1)),
    :holds(Hole { line: 1 }, :item),
    :holds(Hole { line: 3 }, :exactly(:null)),
  ]

  ends = [all, all.reversed()].map(assumptions => {
    var known = Knowledge()
    for assumption in assumptions { known = known.assuming(assumption) else panic("they agree") }
    known
  })

  expect ends[0] == ends[1]
}

test "just the values that were assumed to differ are told apart, in either order" {
  all = values(
    `undefined, null, false, true, -1, 0, 10, 9, "", "a", "ab", ?, [], [1], [2], [?], [1, 2], [1, ?]`
  ) + [:unknown(Frozen.of(Unknown { hole: Hole { line: 3 }, offset: 1 })), Hole { line: 3 }.value()]
  var rng = random.new(1)
  for _ in 0..200 {
    var assumed = all.filter(_ => rng.chance(0.5)), known = Knowledge()
    rng.shuffle(edit assumed)
    for value in assumed {
      assumption: Assumption = if rng.chance(0.5) {
        :differ(hole(), value)
      } else {
        :differ(value, hole())
      }

      known = known.assuming(assumption) else panic("it's another value")
    }

    for value in all {
      expect known.tells_apart(hole(), value) == assumed.has(value)
      expect known.tells_apart(value, hole()) == assumed.has(value)
      expect not known.tells_apart(Hole { line: 4 }.value(), value)
    }
  }
}

test "a list that several values stand for counts each time that it's mentioned" {
  number = Hole { line: 3 }
  all: List<Assumption> = [
    :holds(number, :number(Range { low: 0, high: 9 })),
    :differ(hole(), Hole { line: 4 }.value()),
    :differ(hole(), Hole { line: 5 }.value()),
    :holds(Hole { line: 1 }, :exactly(:list([number.value(), number.value(), :null]))),
  ]

  var known = Knowledge()
  for assumption in all { known = known.assuming(assumption) else panic("they agree") }
  expect known.ruled_out() == Map.of_pairs([(number, 2)])
  expect known.part_count() == 1 + 5 + 2 * (5 + 1)
}
