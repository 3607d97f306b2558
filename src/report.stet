// Words the report, which tells the bank what became of each language's previous pack.
import printf
import ./comparison { ChangedHelpScreen, ChangedRoute, ChangedWayBack, Comparison }
import ./consent { Consent, accepts }
import ./pack { Pack }
import ./walker { keys_of }

// A language has one of these three parts in the report.
pub fn new_language_part(built: Pack) -> Text { "{heading(built)}, no previous pack\n" }

pub fn compared_part(built: Pack, found: Comparison, given: Consent) -> Text {
  claim result.contains(details(found, given))

  var text = "{heading(built)}, {summary(found)}\n"
  text.add(details(found, given))
  text
}

pub fn dropped_part(language: Str) -> Text {
  "{printable(language)}: dropped, with all of its routes\n"
}

fn heading(built: Pack) -> Text {
  "{built.language}: {built.screens.size.with_noun("screen", "screens")}"
}

pub fn summary(found: Comparison) -> Text {
  "{found.previous_count - found.changed_routes.size} of {found.previous_count} routes kept"
}

// An indented line for each changed route, way back and help screen, and then each new action.
pub fn details(found: Comparison, given: Consent) -> Text {
  claim every change in found.changed_routes { result.contains(route_line(change, given)) }
  claim every change in found.changed_ways_back { result.contains(way_back_line(change, given)) }
  claim every change in found.changed_help_screens {
    result.contains(help_screen_line(change, given))
  }

  var lines = ""
  for change in found.changed_routes { lines.add(route_line(change, given)) }
  for change in found.changed_ways_back { lines.add(way_back_line(change, given)) }
  for change in found.changed_help_screens { lines.add(help_screen_line(change, given)) }
  for route in found.new_routes {
    lines.add("  new: {dialed(route.keys)} reaches {printable(route.action)}\n")
  }

  lines
}

fn route_line(change: ChangedRoute, given: Consent) -> Text {
  claim match change.ending {
    :action(other) if other != change.route.action =>
      is_marked(result, change.route.keys, other, given)
    else => is_marked(result, change.route.keys, none, given)
  }

  // The line says which route it's about.
  claim result.contains(": {dialed(change.route.keys)} reached {printable(change.route.action)}, ")

  (kind, now) = match change.ending {
    :action(other) if other != change.route.action => {
      (mark(change.route.keys, other, given), "reaches {printable(other)}")
    }
    :action(_) => ("changed", "reaches it before the last key")
    :screen => ("changed", "stops at a menu")
    :wrong_key => ("changed", "has a wrong key")
  }

  action = printable(change.route.action)
  instead = if change.new_keys is some(keys) { "is at {dialed(keys)}" } else { "is gone" }
  "  {kind}: {dialed(change.route.keys)} reached {action}, and now {now}; {action} {instead}\n"
}

fn way_back_line(change: ChangedWayBack, given: Consent) -> Text {
  claim match change.ending {
    :action(name) => is_marked(result, keys_of(change.way), name, given)
    else => is_marked(result, keys_of(change.way), none, given)
  }

  // The line says which way back it's about.
  claim result.contains(": {dialed(keys_of(change.way))} went back to ")

  (kind, now) = match change.ending {
    :action(name) => (mark(change.way.keys(), name, given), "reaches {printable(name)}")
    :screen => ("changed", "stops at another menu")
    :wrong_key => ("changed", "has a wrong key")
  }

  destination = if change.way.depth == 0 {
    "the first screen"
  } else {
    dialed(change.way.destination())
  }

  "  {kind}: {dialed(change.way.keys())} went back to {destination}, and now {now}\n"
}

fn help_screen_line(change: ChangedHelpScreen, given: Consent) -> Text {
  claim is_marked(result, change.keys, change.action, given)

  // The line says which screen it's about.
  claim result.contains(": {dialed(change.keys)} opened a screen, ")

  kind = mark(change.keys, change.action, given)
  "  {kind}: {dialed(change.keys)} opened a screen, and now reaches {printable(change.action)}\n"
}

// How a line is marked if its keys now start an action that they didn't before.
fn mark(keys: [Text], action: Text, given: Consent) -> Str {
  if given.covers(keys, action) { "accepted" } else { "WRONG ACTION" }
}

fn dialed(keys: [Text]) -> Text { printable(keys.join("*")) }

// An action's name may have any characters, and so may an older pack's keys and language.
fn printable(text: Str) -> Text { printf.replace_control_chars(text) }

// Whether the line is marked as a wrong action, or as an accepted one, just when it should be.
// `started` is the action that its keys now start, if that isn't what they did before.
spec fn is_marked(line: Str, keys: [Text], started: Text?, given: Consent) -> Bool {
  is_accepted = started is some(action) and accepts(given.entries, keys, action)
  line.starts_with("  accepted: ") == is_accepted
    and line.starts_with("  WRONG ACTION: ") == (started is not none and not is_accepted)
}
