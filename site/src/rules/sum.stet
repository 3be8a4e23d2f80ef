// A length or a count that's worked out from a field's value. However it was typed, it comes to a
// multiple of the field and a number that's added.
import ./span { Bits }

pub data Sum { factor: Bits = 1, constant: Int = 0 }

pub fn Sum.at(self, value: Int) -> Int { @factor * value + @constant }

// The least value of the field with which the sum comes to this much.
pub fn Sum.least_for(self, needed: Size) -> Size {
  claim every value: Size { (@factor * value + @constant >= needed) == (value >= result) }

  if @constant >= needed { 0 } else { (needed - @constant).ceil_div(@factor) }
}

expect Sum { factor: 32, constant: -16 }.least_for(0) == 1
expect Sum { factor: 8 }.least_for(24) == 3
expect Sum { constant: 1 }.least_for(0) == 0
