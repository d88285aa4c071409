import ./helpers { complaint }

fn sketch(items: [Item]) -> Text {
  items.map(item => "({item.number} {item.sentence.rest()}{sketch(item.children)})").join("")
}

test "steps nest by their indentation, and keep their numbers" {
  sections = parse("""
    To begin:
      1. a
      4. b
        # A comment.
        1. c
           2. d

      5. e
    To end:
    1. f
    \t1. g
    """).sections

  expect sections.map(section => section.heading.line) == [1, 9]
  expect sketch(sections[0].items) == "(1 a)(4 b(4.1 c(4.1.2 d)))(5 e)"
  expect sketch(sections[1].items) == "(1 f(1.1 g))"
}

test "a malformed outline is refused, with its place" {
  no_heading = "expected a numbered step, below a heading such as `To focus a box:`"
  expect complaint(parse, "1. a") == "1:1: {no_heading}"
  expect complaint(parse, "To a:\n 1. a\n b") == "3:2: {no_heading}"
  expect complaint(parse, "To a:\nTo b:") == "1:1: expected numbered steps below this"
  expect complaint(parse, "To a:\n 1 a") == "2:4: expected `.`"
  expect complaint(parse, "To a:\n 2. a\n 2. b") == "3:2: step 2 can't follow step 2"
  expect complaint(parse, "To a:\n 1.1. a") == "2:2: indent a substep, and give only its own number"
  misplaced = "this step doesn't line up with any above it"
  expect complaint(parse, "To a:\n 1. a\n     1. b\n   2. c") == "4:4: {misplaced}"
  expect complaint(parse, "To a:\n 1. a\n\t\t1. b") == "3:3: {misplaced}"
}

test "the rest of a wrapped step isn't taken for a heading" {
  source = """
    To commit:
      1. Note: The user agent is required
         to do the following:
      2. Call "change".
    """

  expect complaint(parse, source) == "3:6: keep a step on one line, and don't indent a heading"
}
