// Where an error goes, and what it skips.
import ../strings { String }

test "an error skips the remaining steps, even of an unordered group" {
  text = """
    To go:
      1. In any order:
        1. Call "a".
        2. Call "bad".
        3. Throw "TypeError".
      2. Call "c".
    """

  expect play(text, [0, 0]) == `a; bad; threw "bad"`
  expect play(text, [2]) == `threw "TypeError"`
}

test "an error skips the rest of every algorithm that it passes through" {
  text = """
    To go:
      1. Run inner.
      2. Call "a".
    To inner:
      1. Call "bad".
      2. Call "b".
    """

  expect play(text) == `bad; threw "bad"`
}

test "an error goes to the first Catch that names it, and no other" {
  text = """
    To go given error:
      1. Try:
        1. If error is not null, throw error.
        2. Call "rest".
      2. Catch "A" or "B" as caught, call "first" with caught.
      3. Catch "B" or "C":
        1. Call "second".
      4. Call "after".
    """

  expect play(text, arguments: [:null]) == "rest; after; returned undefined"
  expect play(text, arguments: [:string(String("B"))]) == `first "B"; after; returned undefined`
  expect play(text, arguments: [:string(String("C"))]) == "second; after; returned undefined"
  expect play(text, arguments: [:string(String("D"))]) == `threw "D"`
}

test "a Try covers neither its own Catch nor the steps after it" {
  expect play("To go:\n1. Try, throw 1.\n2. Catch 1, throw 2.\n3. Catch 2, return.") == "threw 2"
  expect play("To go:\n1. Try, note: fine\n2. Catch any error, return.\n3. Throw 1.") == "threw 1"
}

test "an error is caught across algorithms, with the catcher's variables" {
  text = """
    To go:
      1. Let x be "outer".
      2. Try, run middle with "middle".
      3. Catch any error as error, call "report" with x, error.
    To middle given x:
      1. Try, run inner with "inner".
      2. Catch "other", call "wrong".
      3. Call "skipped".
    To inner given x:
      1. Set x to the result of calling "bad".
    """

  expect play(text) == `bad; report "outer" "bad"; returned undefined`
}

test "a Catch stops neither an exit nor a mistake" {
  expect play("To go:\n1. Try, return 1.\n2. Catch any error, return 2.") == "returned 1"
  expect play("To go:\n1. Try, call 5.\n2. Catch any error, return 2.")
    == "step 1: 5 isn't a string"
}

test "a Try that a Break leaves no longer catches" {
  text = """
    To go:
      1. While true:
        1. Try, break.
        2. Catch any error, return.
      2. Throw 1.
    """

  expect play(text) == "threw 1"
}

test "a Catch sees what the failed algorithm did to a shared variable" {
  text = """
    Shared count is 0.
    To go:
      1. Try, run fail.
      2. Catch any error as error, return [count, error].
    To fail:
      1. Set count to 1.
      2. Throw 2.
    """

  expect play(text) == "returned [1, 2]"
}
