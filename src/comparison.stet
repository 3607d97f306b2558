// Uses the old walker to find what a new pack does with the keys of the previous one.
import ./pack { Jump, Pack }
import ./walker { Ending, Route, Survey, Walker, WayBack, keys_of }

// A route of the previous pack, where its keys lead now, and the keys that now reach its action.
pub data ChangedRoute { route: Route, ending: Ending, new_keys: List<Text>? }

// A way back of the previous pack that no longer goes where it did, and where it leads now.
pub data ChangedWayBack { way: WayBack, ending: Ending }

// The keys to a help screen of the previous pack, which is one with no action on or below it, and
// the action that they now start.
pub data ChangedHelpScreen { keys: List<Text>, action: Text }

// What the pack `next` does with all that the walker found in the previous one.
pub type Comparison {
  pub readonly previous: ProofOnly<Survey>,
  pub readonly next: ProofOnly<Pack>,
  pub readonly previous_count: Size,
  pub readonly changed_routes: List<ChangedRoute>,
  pub readonly changed_ways_back: List<ChangedWayBack>,
  pub readonly changed_help_screens: List<ChangedHelpScreen>,
  pub readonly new_routes: List<Route>,  // To the actions that the previous pack didn't have.
}
  claim @previous_count == @previous.routes.size

  // These are exactly the previous routes that no longer lead to their action.
  claim every route in @previous.routes {
    @next.leads_to(route.keys, route.action)
      or any change in @changed_routes { change.route == route }
  }

  claim every change in @changed_routes {
    @previous.routes.has(change.route)
      and not @next.leads_to(change.route.keys, change.route.action)
  }

  // What's said of each is true: the action that its keys now start, and the keys to use instead.
  claim every change in @changed_routes {
    every action: Text {
      (change.ending == :action(action)) == @next.starts(change.route.keys, action)
    }
  }

  claim every change in @changed_routes {
    if change.new_keys is some(keys) { @next.leads_to(keys, change.route.action) }
  }

  // These are exactly the previous ways back that now do something else.
  claim every way in @previous.ways_back {
    not is_diverted(way, @next) or any change in @changed_ways_back { change.way == way }
  }

  claim every change in @changed_ways_back {
    @previous.ways_back.has(change.way) and is_diverted(change.way, @next)
  }

  // What's said of each is true.
  claim every change in @changed_ways_back {
    match @next.place_after(keys_of(change.way)) {
      some(:action(name)) => change.ending == :action(name)
      some(:screen(_)) => change.ending is :screen
      none => change.ending is :wrong_key
    }
  }

  // These are exactly the previous help screens whose keys now start an action.
  claim every keys in @previous.help_screens {
    every action: Text {
      if @next.starts(keys, action) {
        any change in @changed_help_screens { change.keys == keys and change.action == action }
      }
    }
  }

  claim every change in @changed_help_screens {
    @previous.help_screens.has(change.keys) and @next.starts(change.keys, change.action)
  }

// Whether the keys to the way's screen still lead to a screen, and from there its key doesn't lead
// to where the keys of its old destination do.
pub spec fn is_diverted(way: WayBack, next: Pack) -> Bool {
  next.place_after(way.screen) is :screen(_)
    and next.place_after(keys_of(way)) != next.place_after(way.screen[..way.depth])
}

// All that the walker says of the new pack's bytes is checked against the pack itself. If they
// disagree, there's a bug in the encoding or in the walker, and this panics.
pub fn compare(before: Survey, next: Pack) -> Comparison {
  claim if succeeds { result.previous == before and result.next == next }

  bytes = next.encode()
  after = Walker.routes(bytes)
  if not after.all(route => next.leads_to(route.keys, route.action)) {
    panic("the walker lists a route that the pack doesn't have")
  }

  // The walker lists no route that presses Back, but old keys may still work that way.
  changed =
    missing_from(after, before.routes).filter(route => not next.leads_to(route.keys, route.action))
  endings = Walker.walk(bytes, changed.map(route => route.keys))

  // The routes are reversed so that, of several routes to one action, the first is kept.
  keys_to = Map.of(after.reversed(), route => (route.action, route.keys))
  changed_routes = List.filled_by(changed.size, at => ChangedRoute {
    route: changed[at],
    ending: endings[at],
    new_keys: keys_to.get(changed[at].action),
  })

  if not changed_routes.all(
    change => change.ending == ending_of(next.follow_ignoring_leftovers(change.route.keys))
  ) {
    panic("the walker and the pack disagree on where keys lead")
  }

  prove every route in before.routes {
    next.leads_to(route.keys, route.action) or changed.has(route)
  }

  prove every at, route in changed { changed_routes[at].route == route }
  prove every route in changed {
    any change in changed_routes { change.route == route }
  }

  known = Set.of(before.routes.map(route => route.action))
  Comparison {
    previous: proof_only(before),
    next: proof_only(next),
    previous_count: before.routes.size,
    changed_routes,
    changed_ways_back: before.ways_back.filter_map(way => way_back_change(way, next)),
    changed_help_screens: before.help_screens.filter_map(keys => help_screen_change(keys, next)),
    new_routes: after.filter(route => not known.has(route.action)),
  }
}

fn way_back_change(way: WayBack, next: Pack) -> ChangedWayBack? {
  :screen(from) = next.follow_exactly(way.screen) else return none
  place = next.press(from, way.key)
  if place == next.follow_exactly(way.destination()) { return none }
  ChangedWayBack { way, ending: ending_of(place) }
}

fn help_screen_change(keys: [Text], next: Pack) -> ChangedHelpScreen? {
  :action(action) = next.follow_ignoring_leftovers(keys) else return none
  ChangedHelpScreen { keys, action }
}

fn ending_of(place: Jump?) -> Ending {
  match place {
    some(:action(name)) => :action(name)
    some(:screen(_)) => :screen
    none => :wrong_key
  }
}

fn missing_from(after: [Route], before: [Route]) -> List<Route> {
  // A route is listed if, and only if, the new pack doesn't have the same keys for its action.
  claim every route: Route {
    result.has(route) == (before.has(route) and not after.has(route))
  }

  kept = Set.of(after)
  before.filter(route => not kept.has(route))
}

// Whether each action of the previous pack is retired, or can still be reached.
pub spec fn Comparison.keeps_actions(self, retired: Set<Text>) -> Bool {
  every route in @previous.routes {
    retired.has(route.action)
      or any keys: List<Text> { @next.place_after(keys) == :action(route.action) }
  }
}

// The previous pack's actions that the new one can't reach, apart from those that are meant to go.
pub fn Comparison.lost_actions(self, retired: Set<Text>) -> List<Text> {
  // No action goes unnoticed: each is listed, or retired, or can still be reached.
  claim every route in @previous.routes {
    result.has(route.action)
      or retired.has(route.action)
      or any keys: List<Text> { @next.leads_to(keys, route.action) }
  }

  // Only an action that isn't retired is listed, and only if no new keys were found for it.
  claim every action in result {
    not retired.has(action) and any change in @changed_routes {
      change.route.action == action and change.new_keys is none
    }
  }

  gone =
    @changed_routes.filter(change => change.new_keys is none).map(change => change.route.action)
  Set.of(gone).difference(retired).keys()
}
