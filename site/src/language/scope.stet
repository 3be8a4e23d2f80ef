// The fields that a line can refer to. A name means the nearest one above that's sure to be in the
// message too.
import ../rules/span { Bits }
import ./message { Source }
import ./mistake { Mistake }

// It has no `bits` if its length varies.
pub data Named { name: Text, line: Int, bits: Bits?, letters: u32 }

pub fn Named.new(name: Str, line: Int, bits: Bits?) -> Named {
  Named { name, line, bits, letters: letters_in(name) }
}

// A bit for each byte that some text has, though several bytes share each bit.
pub fn letters_in(text: Str) -> u32 {
  var letters: u32 = 0
  for byte in text.bytes { letters |= u32(1) << (byte % 31) }
  letters
}

pub data Scope {
  fields: List<Named> = [],
  // The line of the innermost group around the one that's being read.
  group_line: Int? = none,
}

fn Scope.find(self, name: Str) -> read Named? { @fields.last_where(named => named.name == name) }

pub fn Scope.has(self, name: Str) -> Bool { @find(name) is not none }

pub fn Scope.field(self, name: Str) -> read Named {
  @find(name)
    else fail Mistake("There's no field called {name} above this line, in this block or around it.")
}

pub fn Scope.source(self, name: Str) -> Source {
  named = @field(name)
  bits = named.bits else fail Mistake("{name} varies in length, so it can't be read as a number.")
  Source { name, line: named.line, bits }
}
