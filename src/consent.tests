fn keys(dialed: Str) -> List<Text> { dialed.split('*').map(key => Text(key)) }

fn covers(entries: [(Str, Str)], dialed: Str, action: Text) -> Bool {
  Consent(entries.map(entry => Reassignment { keys: keys(entry.0), action: entry.1 }))
    .covers(keys(dialed), action)
}

test "an entry covers its own keys, and those that begin with them" {
  expect covers([("2", "a"), ("1*98", "a")], each("2", "2*3", "2*0*#", "1*98", "1*98*4"), "a")
}

test "keys match whole" {
  expect not covers([("2", "a"), ("1*98", "a")], each("20", "02", "3*2", "1", "1*9", "1*980"), "a")
}

test "an entry covers only its own action" {
  entries = [("1", "a"), ("1*2", "b"), ("2", "c")]
  expect covers(entries, "1*2", each("a", "b"))
  expect not covers(entries, "1*2", each("c", "A", ""))
  expect not covers([], "1", "a")
}
