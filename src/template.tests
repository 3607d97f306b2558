fn limits() -> Map<Text, ByteLimit> { Map.of_pairs([("name", 20)]) }

test "a text is read as words and values" {
  name = Value { name: "name", max_bytes: 20 }
  expect parse("", limits()) == []
  expect parse(`Hi {name}!`, limits()) == [:words("Hi "), :value(name), :words("!")]
  expect parse(`{name}{name}`, limits()) == [:value(name), :value(name)]
}

test "a stray brace or an unknown value is refused" {
  expect parse(each(`{name`, `name}`, `{name}}`), limits()) fails :unmatched_brace
  expect parse(`{age}`, limits()) fails :unknown_value("age")
}

test "the longest size counts bytes, and each use of a value" {
  expect longest_size(parse(`é {name} {name}`, limits())) == 44
}
