import runtime
import sim
import tasks
import ./consent { Reassignment }
import ./helpers { packed }

fn surveyed(previous: Pack) -> Survey { Walker.survey(previous.encode()) }

pub fn compared(previous: Str, next: Str) -> Comparison {
  compare(surveyed(packed(previous)), packed(next))
}

fn no_consent() -> Consent { Consent([]) }

fn details(previous: Str, next: Str) -> Text { compared(previous, next).details(no_consent()) }

test "the same routes are kept, however the screens are numbered" {
  found = compared("1>1 2>2, 1=a 0>0, 1=b 0>0", "1>2 2>1, 1=b 0>0, 1=a 0>0")
  expect found.summary() == "2 of 2 routes kept" and found.details(no_consent()) == ""
}

test "keys that now reach another action stand out" {
  expect details("1=a 2=b", "1=b 2=a")
    == "  WRONG ACTION: 1 reached a, and now reaches b; a is at 2\n"
      + "  WRONG ACTION: 2 reached b, and now reaches a; b is at 1\n"
  expect details("1>1 2=b, 1=a", "1=b 2=b")
    == "  WRONG ACTION: 1*1 reached a, and now reaches b; a is gone\n"
}

test "each other way that a route can change is described" {
  expect details("1=a", "1>1, 2=a")
    == "  changed: 1 reached a, and now stops at a menu; a is at 1*2\n"
  expect details("1>1, 2=a", "1=a")
    == "  changed: 1*2 reached a, and now reaches it before the last key; a is at 1\n"
  expect details("1=a", "2=b")
    == "  changed: 1 reached a, and now has a wrong key; a is gone\n  new: 2 reaches b\n"
}

// The older writer let 0 mean More. test/random_changes.py finds this too.
test "keys that still reach their action by way of Back are kept" {
  found = compared("1>1 2=a, 0>2, 2=a", "1>1 2=a, 3=a 0>0")
  expect found.summary() == "2 of 2 routes kept" and found.details(no_consent()) == ""
  expect details("1>1 2=a, 0>2, 2=b", "1>1 2=a, 3=b 0>0")
    == "  WRONG ACTION: 1*0*2 reached b, and now reaches a; b is at 1*3\n"
}

test "a key that led to its own screen is a way back too" {
  expect details("1>1 0>0, 1=a 5>1", "1>1, 1=a 5>0")
    == "  changed: 0 went back to the first screen, and now has a wrong key\n"
      + "  changed: 1*5 went back to 1, and now stops at another menu\n"
}

test "a way back whose screen's keys now start an action isn't reported" {
  expect details("1>1, 1=a 0>0", "1=a")
    == "  changed: 1*1 reached a, and now reaches it before the last key; a is at 1\n"
}

test "ways back are listed in the order of the previous screens, and don't count as routes" {
  found = compared("1>2 2>1, 9>0 1=a 8>1, 1=b 0>0", "1>1 2>2, 1=b, 1=a")
  expect found.summary() == "2 of 2 routes kept" and found.lost_actions(Set()).is_empty()
  expect found.details(no_consent())
    == "  changed: 2*9 went back to the first screen, and now has a wrong key\n"
      + "  changed: 2*8 went back to 2, and now has a wrong key\n"
      + "  changed: 1*0 went back to the first screen, and now has a wrong key\n"
}

test "a help screen is reported if its keys now start an action, at the last key or before" {
  found = compared("1=a 5>2 6>3 7>4, 0>2, 1>1 0>0, 0>0, 0>0", "1=a 5=a 6>1, 1=a 0>0")
  expect found.summary() == "1 of 1 routes kept"
  expect found.details(no_consent())
    == "  WRONG ACTION: 5*1 opened a screen, and now reaches a\n"
      + "  WRONG ACTION: 5 opened a screen, and now reaches a\n"
}

test "a screen with an action below it isn't a help screen, but one that leads back to one is" {
  expect surveyed(packed("1>1, 1>2 2>3, 1=a, 0>1 9>0 8>3")).help_screens == [["1", "2"]]
  expect surveyed(packed("1>1, 0>0")).help_screens == [[], ["1"]]
}

test "help screens come between the ways back and the new actions" {
  expect details("1=a 5>1 9>0, 0>0", "2=a 5=b")
    == "  changed: 1 reached a, and now has a wrong key; a is at 2\n"
      + "  changed: 9 went back to the first screen, and now has a wrong key\n"
      + "  WRONG ACTION: 5 opened a screen, and now reaches b\n"
      + "  new: 5 reaches b\n"
}

test "only a wrong action can be accepted, and its route still isn't kept" {
  found = compared("1=a 2=b 3>1 5>2 9>0, 1=c, 0>0", "1=b 2=a 3=c 5=a 9=b")
  entries = [("1", "b"), ("2", "b"), ("3", "c"), ("5", "a"), ("9", "b")]
  given = Consent(entries.map(((key, action)) => Reassignment { keys: [key], action }))
  expect found.summary() == "0 of 3 routes kept"
  expect found.details(given)
    == "  accepted: 1 reached a, and now reaches b; a is at 2\n"
      + "  WRONG ACTION: 2 reached b, and now reaches a; b is at 1\n"
      + "  changed: 3*1 reached c, and now reaches it before the last key; c is at 3\n"
      + "  accepted: 9 went back to the first screen, and now reaches b\n"
      + "  accepted: 5 opened a screen, and now reaches a\n"
}

test "a lost shortcut is reported, though its action is still where it was" {
  found = compared("1>1 2=a, 1=a", "1>1, 1=a")
  expect found.summary() == "1 of 2 routes kept"
  expect found.details(no_consent())
    == "  changed: 2 reached a, and now has a wrong key; a is at 1*1\n"
}

test "an action is lost only if it's neither elsewhere nor retired" {
  found = compared("1=a 2=b 3=c 4=c 5=d", "1=a 6=b")
  expect found.lost_actions(Set()) == ["c", "d"]
  expect found.lost_actions(Set.of(["c"])) == ["d"]
}

// Runs a comparison whose walker has been told to lie, and returns why it panicked.
fn stopped(previous: Str, next: Str) -> Text {
  _ = tasks.isolated(() => details(previous, next)) catch _ {
    return runtime.last_stop()?.message else "no message"
  }

  "not stopped"
}

test "a walker that's wrong about the new pack stops the program" {
  sim.allow_panics(2)
  Walker.walk.answer_next([each(Ending.screen, :wrong_key, :action("a"))])
  expect stopped("1=a", "1=b").contains("disagree on where keys lead")

  Walker.routes.answer_next([Route { keys: ["1"], action: "a" }])
  expect stopped("1=a", "1=b").contains("lists a route that the pack doesn't have")
}

test "an old action's name can't forge a line of the report" {
  var previous = packed("1=a")
  previous.screens[0].choices[0].jump = :action("a\nen: all kept")
  expect compare(surveyed(previous), packed("2=b")).details(no_consent()).lines().size == 2
}

test "a way back's keys and its new action can't forge a line of the report" {
  var previous = packed("1>1, 1=a 9>1"), next = packed("1>1, 1=a 9=a")
  previous.screens[0].choices[0].key = "1\n"
  next.screens[0].choices[0].key = "1\n"
  next.screens[1].choices[1].jump = :action("b\n")
  expect compare(surveyed(previous), next).details(no_consent()).lines()[0]
    == "  WRONG ACTION: 1\u{fffd}*9 went back to 1\u{fffd}, and now reaches b\u{fffd}"
}

test "a help screen's keys and its new action can't forge a line of the report" {
  var previous = packed("5>1, 1>2, 0>1"), next = packed("5=a")
  previous.screens[1].choices[0].key = "1\n"
  next.screens[0].choices[0].jump = :action("b\n")
  expect compare(surveyed(previous), next).details(no_consent()).lines()[1]
    == "  WRONG ACTION: 5*1\u{fffd} opened a screen, and now reaches b\u{fffd}"
}

test "a new action's name can't forge a line of the report" {
  var next = packed("1=b")
  next.screens[0].choices[0].jump = :action("b\nen: all kept")
  expect compare(surveyed(packed("1=a")), next).details(no_consent()).lines().size == 2
}
