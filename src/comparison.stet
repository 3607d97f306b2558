// Uses the old walker to find what a new pack does with the previous pack's routes.
import printf
import ./pack { Pack }
import ./walker { Ending, Route, Walker }

// A route of the previous pack, where its keys lead now, and the keys that now reach its action.
pub data Change { route: Route, ending: Ending, new_keys: List<Text>? }

// `added` has the routes to actions that the previous pack didn't have.
pub data Comparison { previous_count: Size, changes: List<Change>, added: List<Route> }

pub fn compare(previous: [u8], next: Pack) -> Comparison {
  bytes = next.encode()
  before = Walker.routes(previous)
  after = Walker.routes(bytes)

  // The walker lists no route that presses Back, but old keys may still work that way.
  changed = missing_from(after, before).filter(route => not next.leads_to(route.keys, route.action))
  endings = Walker.walk(bytes, changed.map(route => route.keys))

  // The routes are reversed so that, of several routes to one action, the first is kept.
  keys_to = Map.of(after.reversed(), route => (route.action, route.keys))
  known = Set.of(before.map(route => route.action))
  Comparison {
    previous_count: before.size,
    changes: List.filled_by(changed.size, at => Change {
      route: changed[at],
      ending: endings[at],
      new_keys: keys_to.get(changed[at].action),
    }),
    added: after.filter(route => not known.has(route.action)),
  }
}

fn missing_from(after: [Route], before: [Route]) -> List<Route> {
  // A route is listed if, and only if, the new pack doesn't have the same keys for its action.
  claim every route: Route {
    result.has(route) == (before.has(route) and not after.has(route))
  }

  kept = Set.of(after)
  before.filter(route => not kept.has(route))
}

// The previous pack's actions that the new one can't reach, apart from those that are meant to go.
pub fn Comparison.lost_actions(self, retired: Set<Text>) -> List<Text> {
  gone = @changes.filter(change => change.new_keys is none).map(change => change.route.action)
  Set.of(gone).difference(retired).keys()
}

pub fn Comparison.summary(self) -> Text {
  "{@previous_count - @changes.size} of {@previous_count} routes kept"
}

// An indented line for each change, and then for each new action.
pub fn Comparison.details(self) -> Text {
  lines = @changes.map(change => change.describe())
    + @added.map(route => "new: {route.keys.join("*")} reaches {route.action}")

  // The older writer allowed any characters in a key or an action's name.
  lines.map(line => "  {printf.replace_control_chars(line)}\n").join("")
}

fn Change.describe(self) -> Text {
  action = @route.action
  (kind, now) = match @ending {
    :action(other) if other != action => ("WRONG ACTION", "reaches {other}")
    :action(_) => ("changed", "reaches it before the last key")
    :screen => ("changed", "stops at a menu")
    :wrong_key => ("changed", "has a wrong key")
  }

  instead = if @new_keys is some(keys) { "is at {keys.join("*")}" } else { "is gone" }
  "{kind}: {@route.keys.join("*")} reached {action}, and now {now}; {action} {instead}"
}
