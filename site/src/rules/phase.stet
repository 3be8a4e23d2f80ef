// After a variable-length field nobody knows the offset, but something is often still known about
// it. After a whole number of bytes, for one, we're as far into a byte as we were before. That
// knowledge is what lets `align` work out its padding there.
import ./span { Bits, Boundary, Span, can_run, widest_boundary }
import ./sum { Sum }

// The offset is `rest` bits past a multiple of `step`.
pub data Phase { step: Boundary, rest: Int } where 0 <= rest < step

// How long a part turns out to be, as far as the text can say.
pub type Extent = exact(Size) | between(least: Size, most: Size) | unbounded

pub const at_start = Phase { step: widest_boundary, rest: 0 }

pub spec fn describes(phase: Phase, offset: Int) -> Bool {
  offset >= 0 and offset % phase.step == phase.rest
}

pub spec fn allows(extent: Extent, bits: Int) -> Bool {
  match extent {
    :exact(size) => bits == size
    :between(least, most) => least <= bits <= most
    :unbounded => bits >= 0
  }
}

// The length of a part that starts at this phase.
pub fn Phase.extent_of(self, span: Span) -> Extent {
  match span {
    :exactly(bits) => :exact(bits)
    :multiple_of(_) | :summed(_) | :ending_at(_) => :unbounded
    :up_to(boundary) if boundary <= @step => :exact(gap(@rest, boundary))
    :up_to(boundary) => {
      least = gap(@rest, @step)
      :between(least, least + boundary - @step)
    }
  }
}

// What's known where a part ends, if it starts at this phase.
pub fn Phase.after(self, span: Span) -> Phase {
  match span {
    :exactly(bits) => @plus(bits)
    :multiple_of(unit) => @coarsened(min(@step, boundary_in(unit)))
    :summed(sum) => @plus_sum(sum)
    :ending_at(known) => known
    :up_to(boundary) if boundary <= @step => @plus(gap(@rest, boundary))
    :up_to(boundary) => Phase { step: boundary, rest: 0 }
  }
}

// What's known about an offset that may have either phase.
pub fn Phase.either(self, other: Phase) -> Phase {
  step = min(min(@step, other.step), boundary_in((@rest - other.rest).abs()))
  @coarsened(step)
}

// What's known of an offset that's this much further on, whatever the sum's field holds.
pub fn Phase.plus_sum(self, sum: Sum) -> Phase { @plus_multiples(sum.factor, sum.constant) }

// The same for any multiple of a unit, and then some more bits.
pub fn Phase.plus_multiples(self, unit: Size, bits: Int) -> Phase {
  step = min(@step, boundary_in(unit))
  Phase { step, rest: (@rest + bits.floor_mod(step)) % step }
}

fn Phase.plus(self, bits: Size) -> Phase { Phase { step: @step, rest: (@rest + bits) % @step } }

fn Phase.coarsened(self, step: Boundary) -> Phase { Phase { step, rest: @rest % step } }

// The number of bits from an offset to the next boundary.
fn gap(offset: Size, boundary: Boundary) -> Size { (boundary - offset % boundary) % boundary }

// The widest boundary that divides a number.
fn boundary_in(bits: Size) -> Boundary {
  claim bits % result == 0

  var boundary: Boundary = widest_boundary
  while bits % boundary != 0 { boundary /= 2 }
  boundary
}

// If a phase describes where a real part starts, then what's worked out from it is true too.
pub proof fn holds_on_the_wire(phase: Phase, span: Span, start: Int, end: Int) {
  require describes(phase, start) and can_run(span, start, end)
  claim allows(phase.extent_of(span), end - start)
  claim describes(phase.after(span), end)

  match span {
    :exactly(bits) => remainders_add(start, bits, phase.step)
    :multiple_of(unit) => {
      step = min(phase.step, boundary_in(unit))
      narrower_divides(unit, boundary_in(unit), step)
      narrower_divides(start, phase.step, step)
    }
    :summed(sum) => sums_keep_their_phase(phase, sum, start, end)
    :ending_at(_) => {}
    :up_to(boundary) if boundary <= phase.step => {
      narrower_divides(start, phase.step, boundary)
      gap_is_unique(start, end, boundary)
    }
    :up_to(boundary) => gap_is_within(start, end, phase.step, boundary)
  }
}

// Whatever a sum's field holds, what's worked out of its end is true.
pub proof fn sums_keep_their_phase(phase: Phase, sum: Sum, start: Int, end: Int) {
  require describes(phase, start) and end >= 0 and (end - start - sum.constant) % sum.factor == 0
  claim describes(phase.plus_sum(sum), end)

  step = min(phase.step, boundary_in(sum.factor))
  narrower_divides(sum.factor, boundary_in(sum.factor), step)
  narrower_divides(start, phase.step, step)
  remainders_carry(start, sum.constant, end, step)
}

pub proof fn exact_lengths_can_run(phase: Phase, span: Span, start: Int, bits: Size) {
  require describes(phase, start) and phase.extent_of(span) == :exact(bits)
  claim can_run(span, start, start + bits)

  if span is :up_to(boundary) { narrower_divides(start, phase.step, boundary) }
}

proof fn remainders_add(a: Int, b: Int, step: Boundary) {
  require a >= 0 and b >= 0
  claim (a + b) % step == (a % step + b) % step
  claim if b % step == 0 { (a + b) % step == a % step }
}

proof fn remainders_carry(start: Int, bits: Int, end: Int, step: Boundary) {
  require start >= 0 and end >= 0 and (end - start - bits) % step == 0
  claim end % step == (start % step + bits.floor_mod(step)) % step
}

proof fn narrower_divides(n: Int, wide: Boundary, narrow: Boundary) {
  require n >= 0 and narrow <= wide
  claim n % wide % narrow == n % narrow
}

proof fn gap_is_unique(start: Int, end: Int, boundary: Boundary) {
  require 0 <= start <= end < start + boundary and end % boundary == 0
  claim end - start == (boundary - start % boundary) % boundary
}

proof fn gap_is_within(start: Int, end: Int, step: Boundary, boundary: Boundary) {
  require 0 <= start <= end < start + boundary and end % boundary == 0 and step < boundary

  spec least = (step - start % step) % step
  claim least <= end - start <= least + boundary - step
}
