import ../language/analysis

test "a least value says which field it's for, if its name won't do" {
  text = "A: 8\nN: 8\nD: N - 1 bytes\nN: 8\nE: N - 2 bytes\nF: A - 3 bytes\nwhen N = 7"
  expect remarks_for(analysis.analyze(text).variants[0], :bits).map(remark => remark.text)
    == [`"A" is at least 3`, "(N at 8) is at least 1", "(N at A) is at least 2"]
}

// The lines of each variant's key, apart from any labels, for a text that has no problem.
fn keys_in(text: Str) -> List<List<Text>> {
  analyzed = analysis.analyze(text)
  expect analyzed.findings.is_empty()
  analyzed.variants.map(variant => {
    notes_for(variant, :bits).map(entry => "{entry.marker} {entry.text}")
  })
}

test "a field whose name has an = isn't taken for a type field with its value" {
  text = "Mode = x: 8\nD: Mode = x - 1 bytes\nMode: 8\nE: Mode - 2 bytes\nwhen Mode = 5\n  F: 8"
  least = [`* "Mode = x" is at least 1`, "* Mode is at least 2"]
  expect keys_in(text).map(key => key[2..].join("; ")) == List.filled(2, least.join("; "))
}

test "an until that covers its own field's bytes only gets a least value" {
  expect keys_in("Len: 8\nD: Len bytes\nCRC: 16\npad until Len bytes")[0][1..]
    == ["B = 8 * Len, the end of the padding", "* Len is at least 3"]
}
