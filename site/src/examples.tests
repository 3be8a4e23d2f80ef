import ./figure/key
import ./figure/wording
import ./language/analysis

test "no example has a problem" {
  for example in all { expect analysis.analyze(example.text).findings.is_empty() }
}

// The name and the width of each varying field, and then the remarks, for each variant.
fn lengths_in(text: Str) -> List<Text> {
  analysis.analyze(text).variants.flat_map(variant => {
    varying = variant.layout.pieces.filter(piece => piece.part.role is :varying_field)
    varying.map(piece => "{piece.part.name}: {wording.width(variant.layout, piece)}")
      + key.notes_for(variant, :bits).filter(note => note.kind is :remark).map(note => note.text)
  })
}

test "the TCP and eCPRI examples work their lengths out" {
  expect lengths_in(tcp) == [
    "Options: (Data offset - 5) * 32 bits",
    "Data: any number of bytes",
    "Data offset is at least 5",
  ]
  expect lengths_in(ecpri) == [
    "IQ samples: Payload size - 4 bytes", "Payload size is at least 4",
    "Control data: Payload size - 4 bytes", "Payload size is at least 4",
    "Vendor payload: Payload size - 3 bytes", "Payload size is at least 3",
  ]
}
