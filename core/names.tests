fn names_of(texts: [Text]) -> Names {
  var names = Names.new()
  for text in texts { names.push(text) }
  names
}

fn Names.list(self) -> List<Text> { List.filled_by(@size, position => Text(@at(position))) }

test "every name comes back" (texts: List<Text>) { expect names_of(texts).list() == texts }

test "names of many lengths come back, across several groups" {
  lengths = [0, 1, 63, 64, 127, 128, 20_000]
  texts = List.filled_by(5 * group_size + 1, i => "é".repeat(lengths[i % lengths.size]))
  expect names_of(texts).list() == texts
}
