// Judges a comparison. Keys that now start another action than before are a wrong action, unless
// the bank has accepted that.
import ./comparison { ChangedRoute, ChangedWayBack, Comparison, is_diverted }
import ./consent { Consent, Reassignment, accepts }
import ./walker { Route, keys_of }

// Whether any line of the report is marked WRONG ACTION.
pub fn has_wrong_action(found: Comparison, given: Consent) -> Bool {
  claim result == not are_accepted(found, given.entries)

  prove every route in found.previous.routes {
    every action: Text {
      if action != route.action and found.next.starts(route.keys, action) {
        any change in found.changed_routes {
          change.route == route and change.ending == :action(action)
        }
      }
    }
  } by {
    route_has_change(found, route, action)
  }

  found.changed_routes.any(change => is_wrong_route(change, given))
    or found.changed_ways_back.any(change => is_wrong_way_back(change, given))
    or found.changed_help_screens.any(change => not given.covers(change.keys, change.action))
}

fn is_wrong_route(change: ChangedRoute, given: Consent) -> Bool {
  change.ending is :action(other)
    and other != change.route.action
    and not given.covers(change.route.keys, other)
}

fn is_wrong_way_back(change: ChangedWayBack, given: Consent) -> Bool {
  change.ending is :action(name) and not given.covers(change.way.keys(), name)
}

// Whether the bank has accepted each action that the previous pack's keys now start, and didn't.
pub spec fn are_accepted(found: Comparison, entries: [Reassignment]) -> Bool {
  opaque

  are_routes_accepted(found, entries)
    and are_ways_back_accepted(found, entries)
    and are_help_screens_accepted(found, entries)
}

spec fn are_routes_accepted(found: Comparison, entries: [Reassignment]) -> Bool {
  every route in found.previous.routes {
    every action: Text {
      if action != route.action and found.next.starts(route.keys, action) {
        accepts(entries, route.keys, action)
      }
    }
  }
}

spec fn are_ways_back_accepted(found: Comparison, entries: [Reassignment]) -> Bool {
  every way in found.previous.ways_back {
    if is_diverted(way, found.next) and found.next.place_after(keys_of(way)) is :action(action) {
      accepts(entries, keys_of(way), action)
    }
  }
}

spec fn are_help_screens_accepted(found: Comparison, entries: [Reassignment]) -> Bool {
  every keys in found.previous.help_screens {
    every action: Text {
      if found.next.starts(keys, action) { accepts(entries, keys, action) }
    }
  }
}

proof fn route_has_change(found: Comparison, route: Route, action: Text) {
  require found.previous.routes.has(route) and action != route.action
  require found.next.starts(route.keys, action)
  claim any change in found.changed_routes {
    change.route == route and change.ending == :action(action)
  }

  prove if found.next.leads_to(route.keys, route.action) {
    found.next.starts(route.keys, route.action)
  }

  prove found.next.follow_ignoring_leftovers(route.keys) == :action(action)
}
