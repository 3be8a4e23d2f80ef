import ../language/analysis

fn markdown_for(text: Str) -> Text { markdown_of(analysis.analyze(text).variants[0], 8) }

test "a name or a note isn't turned into italics, but needs no backslashes if it's safe" {
  expect markdown_for("_spare_: 4 # 10*log(P)*2\nPC_ID: 4 # 2 * P[0]").lines()[2..] == [
    `| \_spare\_ | 0 | 4 bits | 0xF0 at 0 | 10\*log(P)\*2 |`,
    `| PC_ID | 4 | 4 bits | 0x0F at 0 | 2 * P[0] |`,
  ]
}

// What a document shows for a row, with ¿ wherever CommonMark or GitHub could find markup.
fn as_shown(row: Str) -> Text {
  chars = row.chars.list()
  var shown = "", at = 1
  while at < chars.size - 1 {
    (before, c, after) = (chars[at - 1], chars[at], chars[at + 1])
    if c == '\\' and not after.is_space() and not is_alphanumeric(after) {
      shown.push_char(after)
      at += 2
      continue
    }

    is_markup = match c {
      '`' | '<' | '&' | '~' | '$' => true
      '*' => not (before.is_space() and after.is_space())
      '_' => not (is_alphanumeric(before) and is_alphanumeric(after))
      '(' => before == ']'
      else => false
    }

    shown.push_char(if is_markup { '¿' } else if c == '|' { '¦' } else { c })
    at += 1
  }

  shown
}

fn is_alphanumeric(c: Char) -> Bool { c is 'a'..='z' | 'A'..='Z' | '0'..='9' }

const characters = "ab1 *_`~$&;<>[]()!|\\"
type Character = Int where 0 <= it < 20

test "a document shows any name and note as they were typed" (chosen: List<Character>) {
  typed = "{chosen.map(i => characters[i..i + 1]).join("")}x".words().list().join(" ")
  expect as_shown(markdown_for("{typed}: 8 # {typed}").lines()[2])
    == " {typed} ¦ 0 ¦ 8 bits ¦ 0xFF at 0 ¦ {typed} "
}
