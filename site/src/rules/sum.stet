// A length or a count that's worked out from a field's value. However it was typed, it comes to a
// multiple of the field and a number that's added.
import ./span { Bits }

pub data Sum { factor: Bits = 1, constant: Int = 0 }

pub spec fn Sum.at(self, value: Int) -> Int { @factor * value + @constant }
