import ./comparison { compared }

test "each kind of wrong action needs its own consent, and nothing else does" {
  found = compared("1=a 2=b 3>1 5>2 8>0 9>0, 1=c, 0>0", "1=b 3=c 4=a 5=a 9=b")
  entries = [("1", "b"), ("5", "a"), ("9", "b")].map(((key, action)) => Reassignment {
    keys: [key],
    action,
  })

  expect not has_wrong_action(found, Consent(entries))

  left_out = each("1", "5", "9")
  expect has_wrong_action(found, Consent(entries.filter(entry => entry.keys[0] != left_out)))
}
