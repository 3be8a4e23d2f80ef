// How much room a part of a message asks for.
import ./phase { Phase, describes }
import ./sum { Sum }

pub const most_bits = 1_048_576
pub const widest_boundary = 1024

pub type Bits = Int where 1 <= it <= most_bits
pub type Boundary = Int where it is 1 | 2 | 4 | 8 | 16 | 32 | 64 | 128 | 256 | 512 | 1024

pub type Span =
  | exactly(Size)
  // Any number of units, including none. Only the message on the wire says how many.
  | multiple_of(Bits)
  // What the sum comes to, for some value of its field.
  | summed(Sum)
  // Any length at all, but this much is known of where it ends.
  | ending_at(Phase)
  // As few bits as it takes to reach the next multiple of the boundary.
  | up_to(Boundary)

// Whether it takes the message on the wire to say how long this is, wherever it starts.
pub fn Span.varies(self) -> Bool { self is not :exactly(_) | :up_to(_) }

// Whether a part with this span could run from `start` to `end` in a message on the wire. This is
// what a span means, and the proofs hold the layout to it.
pub spec fn can_run(span: Span, start: Int, end: Int) -> Bool {
  match span {
    :exactly(bits) => end == start + bits
    :multiple_of(unit) => end >= start and (end - start) % unit == 0
    :summed(sum) => end >= start and (end - start - sum.constant) % sum.factor == 0
    :ending_at(known) => end >= start and describes(known, end)
    :up_to(boundary) => start <= end < start + boundary and end % boundary == 0
  }
}
