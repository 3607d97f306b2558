// Uses the old walker to find what a new pack does with the previous pack's routes.
import printf
import ./pack { Jump, Pack }
import ./walker { Ending, Route, Walker }

// A route of the previous pack, where its keys lead now, and the keys that now reach its action.
pub data Change { route: Route, ending: Ending, new_keys: List<Text>? }

// What the pack `next` does with the routes that the walker found in the previous one.
pub type Comparison {
  pub readonly previous: ProofOnly<List<Route>>,
  pub readonly next: ProofOnly<Pack>,
  previous_count: Size,
  pub readonly changes: List<Change>,
  added: List<Route>,  // The routes to actions that the previous pack didn't have.
}
  claim @previous_count == @previous.size

  // The changes are exactly the previous routes that no longer lead to their action.
  claim every route in @previous {
    @next.leads_to(route.keys, route.action) or any change in @changes { change.route == route }
  }

  claim every change in @changes {
    @previous.has(change.route) and not @next.leads_to(change.route.keys, change.route.action)
  }

  // What's said of each is true: the action that its keys now start, and the keys to use instead.
  claim every change in @changes {
    every action: Text {
      (change.ending == :action(action)) == @next.starts(change.route.keys, action)
    }
  }

  claim every change in @changes {
    if change.new_keys is some(keys) { @next.leads_to(keys, change.route.action) }
  }

// All that the walker says of the new pack's bytes is checked against the pack itself. If they
// disagree, there's a bug in the encoding or in the walker, and this panics.
pub fn compare(previous: [u8], next: Pack) -> Comparison {
  claim if succeeds {
    result.next == next
      and any Walker.routes(listed) returned routes {
        listed == previous and result.previous == routes
      }
  }

  bytes = next.encode()
  before = Walker.routes(previous)
  after = Walker.routes(bytes)
  if not after.all(route => next.leads_to(route.keys, route.action)) {
    panic("the walker lists a route that the pack doesn't have")
  }

  // The walker lists no route that presses Back, but old keys may still work that way.
  changed = missing_from(after, before).filter(route => not next.leads_to(route.keys, route.action))
  endings = Walker.walk(bytes, changed.map(route => route.keys))

  // The routes are reversed so that, of several routes to one action, the first is kept.
  keys_to = Map.of(after.reversed(), route => (route.action, route.keys))
  changes = List.filled_by(changed.size, at => Change {
    route: changed[at],
    ending: endings[at],
    new_keys: keys_to.get(changed[at].action),
  })

  if not changes.all(change => change.ending == ending_of(next.walk(change.route.keys))) {
    panic("the walker and the pack disagree on where keys lead")
  }

  known = Set.of(before.map(route => route.action))
  Comparison {
    previous: proof_only(before),
    next: proof_only(next),
    previous_count: before.size,
    changes,
    added: after.filter(route => not known.has(route.action)),
  }
}

fn ending_of(place: Jump?) -> Ending {
  match place {
    some(:action(name)) => :action(name)
    some(:screen(_)) => :screen
    none => :wrong_key
  }
}

fn missing_from(after: [Route], before: [Route]) -> List<Route> {
  // A route is listed if, and only if, the new pack doesn't have the same keys for its action.
  claim every route: Route {
    result.has(route) == (before.has(route) and not after.has(route))
  }

  kept = Set.of(after)
  before.filter(route => not kept.has(route))
}

// Whether each action of the previous pack is retired, or can still be reached.
pub spec fn Comparison.keeps_actions(self, retired: Set<Text>) -> Bool {
  every route in @previous {
    retired.has(route.action)
      or any keys: List<Text> { @next.place_after(keys) == :action(route.action) }
  }
}

// The previous pack's actions that the new one can't reach, apart from those that are meant to go.
pub fn Comparison.lost_actions(self, retired: Set<Text>) -> List<Text> {
  // No action goes unnoticed: each is listed, or retired, or can still be reached.
  claim every route in @previous {
    result.has(route.action)
      or retired.has(route.action)
      or any keys: List<Text> { @next.leads_to(keys, route.action) }
  }

  // Only an action that isn't retired is listed, and only if no new keys were found for it.
  claim every action in result {
    not retired.has(action)
      and any change in @changes { change.route.action == action and change.new_keys is none }
  }

  gone = @changes.filter(change => change.new_keys is none).map(change => change.route.action)
  Set.of(gone).difference(retired).keys()
}

pub fn Comparison.summary(self) -> Text {
  "{@previous_count - @changes.size} of {@previous_count} routes kept"
}

// An indented line for each change, and then for each new action.
pub fn Comparison.details(self) -> Text {
  claim every change in @changes { result.contains(change.line()) }

  var lines = ""
  for change in @changes { lines.add(change.line()) }
  for route in @added {
    lines.add("  new: {dialed(route.keys)} reaches {printable(route.action)}\n")
  }

  lines
}

pub fn Change.line(self) -> Text {
  // The mark is there if, and only if, the keys now start another action.
  claim result.starts_with("  WRONG ACTION: ")
    == (@ending is :action(other) and other != @route.action)

  // The line says which route it's about.
  claim result.contains(": {dialed(@route.keys)} reached {printable(@route.action)}, ")

  (kind, now) = match @ending {
    :action(other) if other != @route.action => ("WRONG ACTION", "reaches {printable(other)}")
    :action(_) => ("changed", "reaches it before the last key")
    :screen => ("changed", "stops at a menu")
    :wrong_key => ("changed", "has a wrong key")
  }

  action = printable(@route.action)
  instead = if @new_keys is some(keys) { "is at {dialed(keys)}" } else { "is gone" }
  "  {kind}: {dialed(@route.keys)} reached {action}, and now {now}; {action} {instead}\n"
}

fn dialed(keys: [Text]) -> Text { printable(keys.join("*")) }

// An action's name may have any characters, and so may a key from the older writer.
fn printable(text: Str) -> Text { printf.replace_control_chars(text) }
