import ../language/analysis

fn markdown_for(text: Str) -> Text { markdown_of(analysis.analyze(text).variants[0], 8) }

test "a name or a note isn't turned into italics, but needs no backslashes if it's safe" {
  expect markdown_for("_spare_: 4 # 10*log(P)*2\nPC_ID: 4 # 2 * P[0]").lines()[2..] == [
    `| \_spare\_ | 0 | 4 bits | 0xF0 at 0 | 10\*log(P)\*2 |`,
    `| PC_ID | 4 | 4 bits | 0x0F at 0 | 2 * P[0] |`,
  ]
}
