// One box of a figure, before it has been given a place.
import ./span { Span }

pub type Role = field | padding

pub data Part {
  // The line of the text that it comes from, counting from 1.
  line: Int,
  role: Role,
  name: Text,
  span: Span,
  // The offset at which the text says that it has to start.
  pin: Size? = none,
}
