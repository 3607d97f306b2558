import ./comparison { compare, compared, lines_of, surveyed }
import ./consent { Reassignment }
import ./helpers { packed }

test "only a wrong action can be accepted, and its route still isn't kept" {
  found = compared("1=a 2=b 3>1 5>2 9>0, 1=c, 0>0", "1=b 2=a 3=c 5=a 9=b")
  entries = [("1", "b"), ("2", "b"), ("3", "c"), ("5", "a"), ("9", "b")]
  given = Consent(entries.map(((key, action)) => Reassignment { keys: [key], action }))
  expect summary(found) == "0 of 3 routes kept"
  expect details(found, given)
    == "  accepted: 1 reached a, and now reaches b; a is at 2\n"
      + "  WRONG ACTION: 2 reached b, and now reaches a; b is at 1\n"
      + "  changed: 3*1 reached c, and now reaches it before the last key; c is at 3\n"
      + "  accepted: 9 went back to the first screen, and now reaches b\n"
      + "  accepted: 5 opened a screen, and now reaches a\n"
}

test "an old action's name can't forge a line of the report" {
  var previous = packed("1=a")
  previous.screens[0].choices[0].jump = :action("a\nen: all kept")
  expect lines_of(compare(surveyed(previous), packed("2=b"))).lines().size == 2
}

test "a way back's keys and its new action can't forge a line of the report" {
  var previous = packed("1>1, 1=a 9>1"), next = packed("1>1, 1=a 9=a")
  previous.screens[0].choices[0].key = "1\n"
  next.screens[0].choices[0].key = "1\n"
  next.screens[1].choices[1].jump = :action("b\n")
  expect lines_of(compare(surveyed(previous), next)).lines()[0]
    == "  WRONG ACTION: 1\u{fffd}*9 went back to 1\u{fffd}, and now reaches b\u{fffd}"
}

test "a help screen's keys and its new action can't forge a line of the report" {
  var previous = packed("5>1, 1>2, 0>1"), next = packed("5=a")
  previous.screens[1].choices[0].key = "1\n"
  next.screens[0].choices[0].jump = :action("b\n")
  expect lines_of(compare(surveyed(previous), next)).lines()[1]
    == "  WRONG ACTION: 5*1\u{fffd} opened a screen, and now reaches b\u{fffd}"
}

test "a new action's name can't forge a line of the report" {
  var next = packed("1=b")
  next.screens[0].choices[0].jump = :action("b\nen: all kept")
  expect lines_of(compare(surveyed(packed("1=a")), next)).lines().size == 2
}
