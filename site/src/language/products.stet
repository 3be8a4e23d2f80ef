// Reads a width that's one amount, or an amount times a number: "12", "Length" or "any * 4".
import ../rules/span { Bits, most_bits }
import ../rules/sum { Sum }
import ./message { Length, Measure }
import ./mistake { Mistake }
import ./numbers { is_numeral, number_in }
import ./scope { Scope }

// How many of something there are. With `any`, the text doesn't say what decides that.
pub type Amount = number(Size) | field(Text) | any

// It has no factor if it has no *.
pub data Product { amount: Amount, factor: Size? }

// Whether something is an amount by itself, whatever signs it has.
pub fn is_amount(text: Str, scope: Scope) -> Bool {
  not numbers.can_be_a_name(text) or scope.has(text)
}

pub fn is_product(text: Str, scope: Scope) -> Bool {
  (first, some(second)) = factors(text) else return is_amount(text.trim(), scope)
  (is_amount(first, scope) and number_in(second) is not none)
    or (number_in(first) is not none and is_amount(second, scope))
}

pub fn read_amount(text: Str) -> Amount {
  if text == "any" { return :any }
  if number_in(text) is some(number) { return :number(number) }
  if is_numeral(text) { fail out_of_range() }
  :field(text)
}

pub fn read(text: Str) -> Product {
  (first, second) = factors(text)
  if first.is_empty() or second == "" { fail Mistake("Put something on each side of the *.") }
  other = second else return Product { amount: read_amount(first), factor: none }
  match (read_amount(first), read_amount(other)) {
    (amount, :number(factor)) | (:number(factor), amount) => Product { amount, factor }
    else => fail mistake.no_number()
  }
}

// `unit` is how many bits each of its units has.
pub fn Product.length(self, unit: Bits, scope: Scope) -> Length {
  step = times(@factor else 1, unit)
  match @amount {
    :number(number) => :fixed(times(number, step))
    :field(name) => :measured(Measure { counter: scope.source(name), sum: Sum { factor: step } })
    :any => :open(step)
  }
}

// The two sides of a * or a ×.
pub fn factors(text: Str) -> (Str, Str?) {
  (first, second) = if text.has('*') { text.cut('*') } else { text.cut_text("×") }
  (first.trim(), second?.trim())
}

fn times(count: Size, unit: Bits) -> Bits {
  Bits.of(numbers.within_limit(count, unit) else 0) else fail out_of_range()
}

fn out_of_range() -> Mistake {
  Mistake("Use a whole number from 1 to {most_bits.with_commas()}.")
}
