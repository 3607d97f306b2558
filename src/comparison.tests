import runtime
import sim
import tasks
import ./consent { Consent }
import ./helpers { packed }
import ./report { details, summary }

pub fn surveyed(previous: Pack) -> Survey { Walker.survey(previous.encode()) }

pub fn compared(previous: Str, next: Str) -> Comparison {
  compare(surveyed(packed(previous)), packed(next))
}

// These tests read what was found from the report's lines, when there's no consent.
pub fn lines_of(found: Comparison) -> Text { details(found, Consent([])) }

fn lines_for(previous: Str, next: Str) -> Text { lines_of(compared(previous, next)) }

test "the same routes are kept, however the screens are numbered" {
  found = compared("1>1 2>2, 1=a 0>0, 1=b 0>0", "1>2 2>1, 1=b 0>0, 1=a 0>0")
  expect summary(found) == "2 of 2 routes kept" and lines_of(found) == ""
}

test "keys that now reach another action stand out" {
  expect lines_for("1=a 2=b", "1=b 2=a")
    == "  WRONG ACTION: 1 reached a, and now reaches b; a is at 2\n"
      + "  WRONG ACTION: 2 reached b, and now reaches a; b is at 1\n"
  expect lines_for("1>1 2=b, 1=a", "1=b 2=b")
    == "  WRONG ACTION: 1*1 reached a, and now reaches b; a is gone\n"
}

test "each other way that a route can change is described" {
  expect lines_for("1=a", "1>1, 2=a")
    == "  changed: 1 reached a, and now stops at a menu; a is at 1*2\n"
  expect lines_for("1>1, 2=a", "1=a")
    == "  changed: 1*2 reached a, and now reaches it before the last key; a is at 1\n"
  expect lines_for("1=a", "2=b")
    == "  changed: 1 reached a, and now has a wrong key; a is gone\n  new: 2 reaches b\n"
}

// The older writer let 0 mean More. test/random_changes.py finds this too.
test "keys that still reach their action by way of Back are kept" {
  found = compared("1>1 2=a, 0>2, 2=a", "1>1 2=a, 3=a 0>0")
  expect summary(found) == "2 of 2 routes kept" and lines_of(found) == ""
  expect lines_for("1>1 2=a, 0>2, 2=b", "1>1 2=a, 3=b 0>0")
    == "  WRONG ACTION: 1*0*2 reached b, and now reaches a; b is at 1*3\n"
}

test "a key that led to its own screen is a way back too" {
  expect lines_for("1>1 0>0, 1=a 5>1", "1>1, 1=a 5>0")
    == "  changed: 0 went back to the first screen, and now has a wrong key\n"
      + "  changed: 1*5 went back to 1, and now stops at another menu\n"
}

test "a way back whose screen's keys now start an action isn't reported" {
  expect lines_for("1>1, 1=a 0>0", "1=a")
    == "  changed: 1*1 reached a, and now reaches it before the last key; a is at 1\n"
}

test "ways back are listed in the order of the previous screens, and don't count as routes" {
  found = compared("1>2 2>1, 9>0 1=a 8>1, 1=b 0>0", "1>1 2>2, 1=b, 1=a")
  expect summary(found) == "2 of 2 routes kept" and found.lost_actions(Set()).is_empty()
  expect lines_of(found)
    == "  changed: 2*9 went back to the first screen, and now has a wrong key\n"
      + "  changed: 2*8 went back to 2, and now has a wrong key\n"
      + "  changed: 1*0 went back to the first screen, and now has a wrong key\n"
}

test "a help screen is reported if its keys now start an action, at the last key or before" {
  found = compared("1=a 5>2 6>3 7>4, 0>2, 1>1 0>0, 0>0, 0>0", "1=a 5=a 6>1, 1=a 0>0")
  expect summary(found) == "1 of 1 routes kept"
  expect lines_of(found)
    == "  WRONG ACTION: 5*1 opened a screen, and now reaches a\n"
      + "  WRONG ACTION: 5 opened a screen, and now reaches a\n"
}

test "a screen with an action below it isn't a help screen, but one that leads back to one is" {
  expect surveyed(packed("1>1, 1>2 2>3, 1=a, 0>1 9>0 8>3")).help_screens == [["1", "2"]]
  expect surveyed(packed("1>1, 0>0")).help_screens == [[], ["1"]]
}

test "help screens come between the ways back and the new actions" {
  expect lines_for("1=a 5>1 9>0, 0>0", "2=a 5=b")
    == "  changed: 1 reached a, and now has a wrong key; a is at 2\n"
      + "  changed: 9 went back to the first screen, and now has a wrong key\n"
      + "  WRONG ACTION: 5 opened a screen, and now reaches b\n"
      + "  new: 5 reaches b\n"
}

test "a lost shortcut is reported, though its action is still where it was" {
  found = compared("1>1 2=a, 1=a", "1>1, 1=a")
  expect summary(found) == "1 of 2 routes kept"
  expect lines_of(found) == "  changed: 2 reached a, and now has a wrong key; a is at 1*1\n"
}

test "an action is lost only if it's neither elsewhere nor retired" {
  found = compared("1=a 2=b 3=c 4=c 5=d", "1=a 6=b")
  expect found.lost_actions(Set()) == ["c", "d"]
  expect found.lost_actions(Set.of(["c"])) == ["d"]
}

// Runs a comparison whose walker has been told to lie, and returns why it panicked.
fn stopped(previous: Str, next: Str) -> Text {
  _ = tasks.isolated(() => lines_for(previous, next)) catch _ {
    return runtime.last_stop()?.message else "no message"
  }

  "not stopped"
}

test "a walker that's wrong about the new pack stops the program" {
  sim.allow_panics(2)
  Walker.walk.answer_next([each(Ending.screen, :wrong_key, :action("a"))])
  expect stopped("1=a", "1=b").contains("disagree on where keys lead")

  Walker.routes.answer_next([Route { keys: ["1"], action: "a" }])
  expect stopped("1=a", "1=b").contains("lists a route that the pack doesn't have")
}
