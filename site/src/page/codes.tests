// A type field that's tested inside another's blocks, as a Code is under each Type.
import test_tabs { BrowserTab, css }
import ./steps { copied, copied_markdown, copied_text, description, export, labels, open_with }

with test_tabs

const bearer = """
  Type: 8
  Code: 8
  when Type = 1: Cell
    when Code = 1: Start
      Cell: 16
    when Code = 2: Stop
      Cause: 16
  when Type = 2: Bearer
    when Code = 1: Add
      Bearer: 16
    when Code = 2: Delete
      Reason: 16
  """

fn headings(tab: BrowserTab) -> List<Text> {
  export(tab, "Copy every variant as text")
  copied(tab).lines().filter(line => line.ends_with(" bytes)")).map(line => Text(line))
}

fn codes(tab: BrowserTab) -> List<Text> { tab.texts(css("[aria-label='Variants by Code'] button")) }

test "a code has the name that its own type gives it, on the page and in each export" {
  heading = "Bearer (Type = 2), Delete (Code = 2): 32 bits (4 bytes)"
  tab = open_with(bearer)
  expect headings(tab).size == 4
  tab.click("Cell (Type = 1)")
  expect codes(tab) == ["1 Start", "2 Stop"]
  tab.click("Bearer (Type = 2)")
  expect codes(tab) == ["1 Add", "2 Delete"]

  tab.click("Delete (Code = 2)")
  expect labels(tab).has("Reason") and tab.texts(css(".font-subtitle")) == [heading]
  expect copied_text(tab).starts_with("{heading}\n")
  expect copied_markdown(tab).starts_with("{heading}\n")
  export(tab, "Download SVG")
  expect tab.downloads().map(file => file.name) == ["message-bearer-delete.svg"]
}

test "a pin is judged in just the variants that were written" {
  text = bearer.replace("1: Add", "3: Add").replace("2: Delete", "4: Delete") + "\nCRC: 8 @ 32"
  tab = open_with(text)
  expect tab.texts(css(".problems")) == ["Every pin holds in all 4 variants."]

  tab.type(description, text.replace("Reason: 16", "Reason: 24"))
  expect tab.texts(css(".problems .message")) == [
    "CRC is pinned at bit 32, but would start at bit 40, 8 bits later. "
      + "That's in Bearer (Type = 2), Delete (Code = 4).",
  ]
}

test "nine types with two codes each are 18 variants" {
  types = List.filled_by(9, i => {
    "when Type = {i}\n  when Code = {2 * i}\n    A: 8\n  when Code = {2 * i + 1}\n    B: 8\n"
  })

  tab = open_with("")
  tab.paste(description, "Type: 8\nCode: 8\n{types.join("")}CRC: 8 @ 24")
  expect tab.texts(css(".problems")) == ["Every pin holds in all 18 variants."]
}

test "other and a lone when go by the codes of their own type" {
  tab = open_with("""
    Type: 8
    Code: 8
    when Type = 3: Unreachable
      when Code = 4: Too big
        MTU: 16
    when Type = 12: Bad header
      when Code = 0: Pointed
        Pointer: 8
      when Code = other: Plain
        pad 8
    """)
  expect headings(tab) == [
    "Unreachable (Type = 3), Too big (Code = 4): 32 bits (4 bytes)",
    "Unreachable (Type = 3), Code = other: 16 bits (2 bytes)",
    "Bad header (Type = 12), Pointed (Code = 0): 24 bits (3 bytes)",
    "Bad header (Type = 12), Plain (Code = other): 24 bits (3 bytes)",
  ]
}
