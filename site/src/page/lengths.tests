// What the page says of lengths that are worked out, that cover other fields, or that are
// typed in bytes.
import test_tabs { BrowserTab, css }
import ./steps {
  box, copied_markdown, copied_text, description, key, labels, open_with, problems, warnings,
}

with test_tabs

// Its offset with what that means, and its width with what's said of its field.
fn facts(tab: BrowserTab, name: Str) -> List<Text> {
  tab.hover(box(name))
  tab.texts(css(".readout :is(.offset, .width, .bounds) :is(b, small)"))
}

// Each field's name, offset and width.
fn rows(tab: BrowserTab) -> List<Text> {
  tab.click("Fields")
  cells = tab.texts(css("tbody tr :is(td, th):nth-child(-n + 3)"))
  tab.click("Drawing")
  cells.chunks(3).map(row => row.join(" | "))
}

const tcp = "Data offset: 4\npad 156\nOptions: (Data offset - 5) * 32\nalign 32\nData: any bytes"

test "TCP's options are as long as the data offset says, less the header" {
  tab = open_with(tcp)
  expect rows(tab)[2..]
    == ["Options | 160 | (Data offset - 5) * 32 bits", "Data | A | any number of bytes"]
  expect key(tab) == [
    "= 160 + 32 * (Data offset - 5), the end of Options",
    "= the end of Data, which starts at A",
    "Data offset is at least 5",
  ]
  expect facts(tab, "Data offset")[2..] == ["4 bits", "Data offset is at least 5"]
  expect problems(tab).is_empty()

  tab.type(description, tcp.replace(": 4", ": 2").replace("156", "158"))
  expect problems(tab)
    == ["Line 3 This needs Data offset to be at least 5, but 2 bits can't hold that."]
}

const content = "Length: 8\nContent: Length * 4 - 2 bytes\nNext: 8"

test "what follows a sum has a letter, and a variant may give its field too little" {
  tab = open_with(content)
  expect facts(tab, "Next")[..2] == ["A", "A = 8 + 32 * Length - 16, the end of Content"]
  expect facts(tab, "Content")[2..] == ["Length * 4 - 2 bytes", "Length is at least 1"]

  tab.type(description, "{content} @ 24")
  expect problems(tab) == [
    "Line 3 Next is pinned at bit 24, but has no fixed offset, since the length of Content varies.",
  ]

  tab.type(description, content.replace("Content", "when Length = 0\n  Spare: 8\nContent"))
  expect problems(tab)
    == ["Line 4 This needs Length to be at least 1, but it's 0. That's in Length = 0."]
}

test "a group may have one more entry than its count says" {
  tab = open_with("Count: 4\npad 4\nrepeat Beam * Count + 1\n  Gain: 16\nCRC: 8")
  expect rows(tab)[2..]
    == ["Beam | 8 | Count + 1 entries", "Beam[i].Gain | A | 16 bits", "CRC | B | 8 bits"]
  expect key(tab)
    == ["= 8 + 16 * i, the start of Beam[i]", "= 8 + 16 * (Count + 1), the end of the Beam entries"]
  tab.click(box("Beam[i].Gain"))
  tab.click("Pin the first at 8")
  expect tab.texts(css(".problems")) == ["Every pin holds."]
}

test "the width of an until follows the edits above it" {
  tab = open_with("")
  for (lines, bytes, end) in [
    ("Value: until Length bytes from Type", 3, "8 * Length"),
    ("Flags: 8\nValue: until Length bytes from Type", 4, "8 * Length"),
    ("Flags: 8\nValue: until Length bytes after Length", 1, "24 + 8 * Length"),
  ] {
    tab.type(description, "Type: 8\nLength: 16\n{lines}\nCRC: 8")
    expect labels(tab).has("Value (Length - {bytes} bytes)")
    expect key(tab) == ["= {end}, the end of Value", "Length is at least {bytes}"]
    expect facts(tab, "CRC")[0] == "A"
  }
}

const rest = """
  Type: 8
  Length: 8
  when Type = 1: Setup
    Cell: 32
  when Type = 2: Release
    Cause: 8
  Rest: until Length bytes
  """

test "each variant has its own width and least value" {
  tab = open_with(rest)
  tab.click("Setup (Type = 1)")
  expect rows(tab).last() == "Rest | 48 | Length - 6 bytes"
  tab.click("Release (Type = 2)")
  expect rows(tab).last() == "Rest | 24 | Length - 3 bytes"

  tab.type(description, rest.replace("32", "253 bytes"))
  tab.click("Setup (Type = 1)")
  expect key(tab).last() == "Length is at least 255" and problems(tab).is_empty()
}

test "every form of the figure warns of a least value that its field can't have" {
  least = "Length is at least 256"
  warning = "Rest needs Length to be 256 or more, but 8 bits can't hold that"
  tab = open_with(rest.replace("32", "254 bytes"))
  expect problems(tab) == [
    "Line 7 This needs Length to be at least 256, but 8 bits can't hold that. "
      + "That's in Setup (Type = 1).",
  ]

  tab.click("Setup (Type = 1)")
  expect key(tab).last() == least and warnings(tab) == [warning]
  for name in ["Length", "Rest"] { expect facts(tab, name)[3..] == [least, warning] }
  expect copied_markdown(tab).ends_with("\n\n{least}\n\n! {warning}\n")
  expect copied_text(tab).ends_with("\n* {least}\n! {warning}\n")
  tab.click("Fields")
  expect tab.texts(css(".remark")) == [least, warning]

  tab.click("Release (Type = 2)")
  expect tab.texts(css(".remark")) == ["Length is at least 3"]
}

test "padding runs up to the end of an extension, whatever lies between" {
  tab = open_with("""
    ef: 1
    extType: 7
    extLen: 8
    N: 8
    Weights: N * 12
    pad until extLen * 32 from ef
    align 32
    Next: 8
    """)
  expect rows(tab)[5..] == ["Padding | A | up to B", "Next | B | 8 bits"]
  expect labels(tab).has("pad up to B")
  expect tab.count(css(".box[aria-label='Padding'] path[stroke='#c9d0da']")) == 1
  expect key(tab) == [
    "= 24 + 12 * N, the end of Weights",
    "= 32 * extLen, the end of the padding",
    "extLen is at least 1",
  ]
}

const elements = """
  Total: 16
  repeat IE * until Total bytes after Total
    Tag: 8
    Len: 8
    Value: until Len bytes from Tag
  CRC: 16
  """

test "a group may run until a length, with an until in each entry" {
  set_time_limit(120s)
  tab = open_with(elements)
  expect rows(tab)[1] == "IE | 16 | entries up to C"
  expect rows(tab)[4..] == ["IE[i].Value | A+16 | Len[i] - 2 bytes", "CRC | C | 16 bits"]
  expect key(tab) == [
    "= the start of IE[i]; entry 0 is at 16",
    "= A + 8 * Len[i], the end of IE[i].Value",
    "= 16 + 8 * Total, the end of the IE entries",
    "Len[i] is at least 2",
  ]
  tab.click(box("IE[i].Tag"))
  expect tab.is_visible("Pin the first at 16")

  for origin in [" from Total", ""] {
    tab.type(description, elements.replace(" from Tag", origin))
    expect problems(tab)
      == ["Line 5 Inside a group, measure “from” or “after” a field of the same entry."]
  }
}

test "a name in a sum can't be misread, and a sum with a mistake is a gap" {
  set_time_limit(120s)
  tab = open_with("A: 8\nD: A - 1 bytes")
  expect rows(tab)[1] == `D | 8 | "A" - 1 bytes`

  for (sum, width) in [
    ("Size-1 bytes", `"Size-1" bytes`),
    ("Size-1 + 2 bytes", `"Size-1" + 2 bytes`),
    ("Size-2 bytes", "Size - 2 bytes"),
    ("8 - Size bytes", "unknown length"),
    ("Size * Size", "unknown length"),
    ("Size + Size-1 bytes", "unknown length"),
    ("Size + 1", "unknown length"),
    ("(Size - 1 bytes", "unknown length"),
    ("until 16 bytes", "unknown length"),
  ] {
    tab.type(description, "Size: 8\nSize-1: 8\nD: {sum}")
    expect rows(tab)[2].ends_with(" | 16 | {width}")
    expect problems(tab).any(problem => problem.starts_with("Line 3 "))
      == (width == "unknown length")
  }
}

test "a width that's typed in bytes is shown in bytes everywhere, if it comes to whole bytes" {
  set_time_limit(120s)
  tab = open_with("")
  for (typed, shown) in [
    ("Length * 4 - 2 bytes", "Length * 4 - 2 bytes"),
    ("until Length * 4 bytes after Length", "Length * 4 bytes"),
    ("until Length * 4 bytes from ef", "Length * 32 - 12 bits"),
    ("(Length - 5) * 32", "(Length - 5) * 32 bits"),
    ("100 bytes", "100 bytes"),
  ] {
    tab.type(description, "ef: 4\nLength: 8\nD: {typed}")
    expect labels(tab).last() == "D ({shown})" and facts(tab, "D")[2] == shown
    expect rows(tab)[2] == "D | 12 | {shown}"
    expect copied_markdown(tab).contains("| D | 12 | {shown} |")
    expect copied_text(tab).contains(" D ({shown}) ")
  }
}

test "the width under a label is in the unit that was typed" {
  expect open_with("A: 1 byte\nB: 8\nC: 2 bytes").texts(css(".font-detail"))
    == ["1 byte", "8", "2 bytes"]
}
