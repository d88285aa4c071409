// A string as a browser has it: any UTF-16 code units, even half of a surrogate pair.
import json

// The bytes are WTF-8, which is UTF-8 that also encodes a half as if it were a character. Halves
// that make a pair are always stored as their character, so two strings have the same bytes just
// when they have the same code units. Copies share them, so a list of strings is as quick to copy
// as its price says.
pub type String { bytes: Frozen<List<u8>> }

// This order is only for keeping strings sorted. It isn't that of their code units.
pub String is Ordered

const half_size = 3

pub fn String.new(text: Str) -> String { String { bytes: Frozen.of(copy text.bytes) } }

pub fn String.byte_count(self) -> Size { @bytes.size }

pub fn String.add(edit self, text: Str) { @bytes.edit_value(bytes => bytes.extend(text)) }

pub fn String.add_unit(edit self, unit: u16) {
  if Char.of(unit) is some(char) { return @add("{char}") }
  last = @bytes.size - half_size
  if @half_at(last) is some(first) and first is 0xd800..=0xdbff and unit is 0xdc00..=0xdfff {
    @bytes.edit_value(bytes => bytes.truncate(last))
    return @add(Text.from_utf16([first, unit]))
  }

  half: [u8; half_size] = [0xed, 0x80 | u8((unit >> 6) & 0x3f), 0x80 | u8(unit & 0x3f)]
  @bytes.edit_value(bytes => bytes.extend(half))
}

// Returns the half whose bytes start here, if any.
fn String.half_at(self, at: Int) -> u16? {
  bytes = try @bytes.slice(at, at + half_size)
  if bytes is not [0xed, 0xa0..=0xbf, _] { return none }
  0xd000 | (u16(bytes[1] & 0x3f) << 6) | u16(bytes[2] & 0x3f)
}

// Returns the string in quotes, as an observation would spell it.
pub fn String.written(self) -> Text {
  var out = "\"", start = 0
  for at in 0..@bytes.size {
    half = @half_at(at) else continue
    write_characters(edit out, @bytes[start..at])
    write_escape(edit out, half)
    start = at + half_size
  }

  write_characters(edit out, @bytes[start..])
  out.add("\"")
  out
}

// JSON allows some characters that a report can't print, such as direction marks, and some that a
// reader can't see. These are escaped too, or different strings would look the same.
fn write_characters(edit out: Text, bytes: [u8]) {
  quoted = json.quote(bytes.utf8() else panic("only a half isn't UTF-8"))
  for char in quoted[1..quoted.size - 1].chars {
    if char.is_unsafe_to_print() or is_invisible(char) {
      for unit in "{char}".to_utf16() { write_escape(edit out, unit) }
    } else {
      out.push_char(char)
    }
  }
}

// Whether a character shows as nothing, or like an ordinary space.
fn is_invisible(char: Char) -> Bool {
  Int(char) is 0xa0 | 0xad | 0x2000..=0x200d | 0x202f | 0x205f..=0x2064 | 0x3000 | 0xfe00..=0xfe0f
    | 0xfeff
}

fn write_escape(edit out: Text, unit: u16) { out.add("\\u{Int(unit).hex(4)}") }
