// Reads a width or a count, unless it's an `until`.
//
// There are two readers. A sum always has a field, so only a product can be a number or `any`. The
// two also find a name differently: a product splits at its *, and a sum looks for the longest
// name. Where both could read a text, it's a product. So "N * 2" is twice N, even if a field is
// called "N * 2".
import ../rules/span { Bits }
import ./message { Count, Length, Measure }
import ./mistake { Mistake }
import ./numbers
import ./products { Product }
import ./scope { Scope }
import ./sums { TypedSum }

// A width without its unit.
type Reading = product(Product) | sum(TypedSum)

// Reads "12", "2 bytes", "Length bytes", "Count * 32", "Length - 4 bytes" or "any bytes".
pub fn read(text: Str, scope: Scope) -> Length {
  (words, unit) = numbers.without_unit(text)
  reading = reading_of(words, scope)
  if unit is none and reading.needs_a_unit() { fail no_unit(words, reading, scope) }
  reading.length(unit else 1, scope)
}

// Whether it's a width that a field above gives.
pub fn is_measured(text: Str, scope: Scope) -> Bool {
  length = read(text, scope) catch _ { return false }
  length is :measured(_)
}

// Reads "4", "Count", "Count + 1" or "any".
pub fn read_count(text: Str, scope: Scope) -> Count {
  if not products.is_amount(text, scope) and sums.read(text, scope) is some(sum) {
    return :measured(sum.measure(1, scope))
  }

  match products.read_amount(text) {
    :number(0) => fail Mistake("A group has to repeat at least once.")
    :number(number) => :fixed(number)
    :field(name) => :measured(Measure { counter: scope.source(name) })
    :any => :any
  }
}

// What neither reader is sure of is taken for a product, whose field then turns out to be missing.
fn reading_of(words: Str, scope: Scope) -> Reading {
  if not products.is_product(words, scope) and sums.read(words, scope) is some(sum) {
    return :sum(sum)
  }

  :product(products.read(words))
}

// A bare "Length" may well be meant as bytes, so only a number or a * is taken to be in bits.
fn Reading.needs_a_unit(self) -> Bool {
  match self {
    :product(product) => product.factor is none and product.amount is not :number(_)
    :sum(sum) => not sum.multiplies
  }
}

fn Reading.length(self, unit: Bits, scope: Scope) -> Length {
  match self {
    :product(product) => product.length(unit, scope)
    :sum(sum) => :measured(sum.measure(unit, scope))
  }
}

// It only says to add a unit if that would make a width that a field above gives.
fn no_unit(words: Str, reading: Reading, scope: Scope) -> Mistake {
  if reading is :sum(sum) and not sum.names_a_field { return not_a_width() }
  in_bytes = reading.length(8, scope) catch _ { return not_a_width() }
  if in_bytes is not :measured(_) { return not_a_width() }
  Mistake("Give a number of bits, or say what's counted, as in “{words} bytes”.")
}

fn not_a_width() -> Mistake {
  Mistake(
    "Write a width as a number of bits, or with its unit, as in “16”, “2 bytes” or “any bytes”."
  )
}
