// The numbers that a `?` may still be.

// Both ends are included.
pub data Range { low: Int, high: Int }

pub const all_numbers = Range { low: Int.min_value(), high: Int.max_value() }

spec fn Range.has(self, number: Int) -> Bool { @low <= number <= @high }

pub fn Range.size(self) -> i128 { i128(@high) - @low + 1 }

// Returns the part for which `offset + scale * number` is from low to high. The scale is 1 or -1.
pub fn Range.giving(self, scale: Int, offset: i128, low: i128, high: i128) -> Range? {
  require scale == 1 or scale == -1
  require low <= high
  claim every number: Int {
    (result is some(part) and part.has(number))
      == (@has(number) and low <= offset + scale * number <= high)
  }

  (first, second) = ((low - offset) * scale, (high - offset) * scale)
  (least, most) = (max(min(first, second), i128(@low)), min(max(first, second), i128(@high)))
  if least <= most { Range { low: Int(least), high: Int(most) } } else { none }
}

// Splits off the number that's nearest to 0, and then the rest on each side of it.
pub fn Range.parts(self) -> List<Range> {
  claim every number: Int {
    @has(number) == any part in result { part.has(number) }
  }

  middle = 0.clamp(@low, @high)
  var parts: List<Range> = [Range { low: middle, high: middle }]
  if middle < @high { parts.push(Range { low: middle + 1, high: @high }) }
  if middle > @low { parts.push(Range { low: @low, high: middle - 1 }) }
  parts
}
