// The sheet that explains what can be typed.
import icons { Icon }
import extra/code_view
import widgets/dialog

data Topic { title: Text, sample: Text, explanation: Text }

const topics: List<Topic> = [
  Topic {
    title: "Fields",
    sample: "title Cell Setup\nVersion: 4\nLength: 2 bytes  # A note",
    explanation: "Each line is a name and a width, in bits unless it says bytes. Notes go in the table of fields.",
  },
  Topic {
    title: "Padding and alignment",
    sample: "Flags: 5\npad 3\nalign 32\npad to 16 bytes",
    explanation: "These add so many bits, enough to reach a boundary, or enough to reach an offset. All of it is drawn hatched, and none is added unless you ask.",
  },
  Topic {
    title: "Pins",
    sample: "Type: 8 @ 0\nLength: 16 @ 1 byte",
    explanation: "A pin says where a field has to start, and gives its box a dark corner. It never moves the field. If an edit does, in any variant, the field is flagged. In a group, it's about the first entry.",
  },
  Topic {
    title: "Lengths that vary",
    sample: "Size: 8\nName: Size bytes\nWords: Size * 32\nRest: any bytes",
    explanation: "The end of each is named A, B and so on, and later offsets are given from there, as in A+16. The key says how to work out each letter.",
  },
  Topic {
    title: "Repeated groups",
    sample: "Count: 8\nrepeat Antenna * 2\n  Gain: 8\nrepeat Carrier * Count\n  ARFCN: 24",
    explanation: "Indent the group's fields. With a number, every entry is drawn. With a field or “any”, or if each entry has its own type field and they can differ in length, one stands for them all.",
  },
  Topic {
    title: "Sums",
    sample: "IHL: 4\nCount: 4\nOptions: (IHL - 5) * 32\nName: Count - 1 bytes\nrepeat Beam * Count + 1\n  Gain: 16",
    explanation: "A width or a count can be worked out from one field, used once, with whole numbers, +, -, * and parentheses. It has to grow with the field. A width needs a * or a unit, which comes last and covers it all. If a small value would make it negative, the key gives the least that the field can be.",
  },
  Topic {
    title: "Lengths that cover other fields",
    sample: "Total: 16\nrepeat IE * until Total bytes after Total\n  Tag: 8\n  Len: 8\n  Value: until Len bytes from Tag\nWords: 8\npad until Words * 32",
    explanation: "“until” says where a field, a group or padding ends. It measures “from” a field's start, “after” its end, or else from the message's start. In a group, measure from a field of the same entry. The width and the least value follow your edits.",
  },
  Topic {
    title: "Variants",
    sample: "Type: 8\nwhen Type = 1: Setup\n  Cell: 16\nwhen Type = other\n  Body: any bytes",
    explanation: "Each value gets a figure of its own. If a field has only one “when”, its block is optional, and the message is drawn with and without it. A “when” inside a block is only for the variants that take that block.",
  },
]

pub view NotationButton() {
  var is_open = false

  <button class="ghost opener" on.click={@is_open = true}>
    <Icon name={icons.book_open}/>"Notation"
  </button>
  if @is_open {
    <dialog.Sheet side={:right} aria-label="The notation" on.close={@is_open = false}>
      <header>
        <h2>"What you can type"</h2>
        <button class="ghost icon" aria-label="Close" on.click={@is_open = false}>
          <Icon name={icons.x}/>
        </button>
      </header>
      for topic in topics key topic.title {
        <section aria-label={topic.title}>
          <code_view.Code
            title={topic.title}
            text={topic.sample}
            language="yaml"
            line_numbers={false}
          />
          <p>{topic.explanation}</p>
        </section>
      }
    </dialog.Sheet>
  }
}
