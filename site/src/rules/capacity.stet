// Says which numbers fit in a field.

// Each number that's typed or worked out is a Size, and a Size can be up to 2^56.
const size_bits = 56

// How many of those numbers a field can hold, counting from 0. One that's wider holds them all.
pub fn of(bits: Size) -> Int {
  claim every number: Size {
    (number < result) == (bits > size_bits or number >> bits == 0)
  }

  if bits > size_bits { (1 << size_bits) + 1 } else { 1 << bits }
}

expect [1, 8, 56, 64].map(bits => of(bits)) == [2, 256, 0x100_0000_0000_0000, 0x100_0000_0000_0001]
