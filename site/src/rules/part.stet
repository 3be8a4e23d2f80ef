// One box of a figure, before it has been given a place.
import ./offset { Offset }
import ./span { Span }
import ./sum { Sum }

// The field that holds a length or a count.
pub data Counter {
  // Such as "Size" and "[i]".
  name: Text,
  indexes: Text = "",
  // Which of the layout's pieces it is.
  piece: Size,
  // Where it starts, if a nearer field has the same label, and would be taken for it.
  hidden_at: Offset? = none,
}

// How a field gives a part's length in bits, or a folded group's count.
pub data Formula {
  counter: Counter,
  sum: Sum,
  // With `until`, the sum is how many bits past the start of this piece the part or the group ends.
  origin: Size? = none,
}

// A group whose entries can't all be drawn is folded. One entry is drawn, between a part that
// stands for the entries before it and a part that stands for those after it.
pub data Fold {
  // The piece at which the group begins. Both its ends have this, and it's what pairs them.
  first_piece: Size,
  // How many entries it has, if the text gives a number.
  count: Size?,
  // The letter that numbers the entries.
  index: Text,
  // Whether each entry has a type field of its own.
  has_variants: Bool,
}

// The type field of a group that's written out. A figure gives it the same value in every entry,
// though a message needn't.
pub data EntryType { group: Text, field: Text }

pub type Role =
  | field
  | varying_field
  | padding
  | earlier_entries(Fold)
  | later_entries(Fold)
  // A line with a mistake could mean any length, so no offset after it is trusted.
  | unreadable

pub fn Role.fold(self) -> read Fold? {
  if self is :earlier_entries(fold) | :later_entries(fold) { fold } else { none }
}

// Why a part is in the message, which decides its color.
pub type Zone = common | type_field | variant | group

// What a width was typed in.
pub type Unit = bits | bytes

pub data Part {
  // The line of the text that it comes from, counting from 1.
  line: Int,
  role: Role,
  // Its full name, such as "Antenna[0].Gain", and the shorter one for its box, such as "Gain[0]".
  name: Text,
  label: Text,
  // What the variant has in it, if it's a type field: a number, or "other".
  value: Text? = none,
  span: Span,
  unit: Unit = :bits,
  formula: Formula? = none,
  // Whether it's a field's first box. Only a group that's written out gives a field more than one.
  is_first_box: Bool = false,
  // The offset at which the text says that it has to start.
  pin: Size? = none,
  note: Text = "",
  zone: Zone = :common,
  // Whether it's a field of a group.
  is_repeated: Bool = false,
  entry_type: EntryType? = none,
} where (pin is none or is_first_box) and (not is_first_box or is_a_field(role, span))

// A field always has a box, since it has some bits or else a length that varies.
pub fn is_a_field(role: Role, span: Span) -> Bool {
  role is :field | :varying_field and span is not :exactly(0) | :up_to(_)
}
