// What every pack promises to customers. The layout proposes a pack, and it's checked here without
// any of the layout's code. The claims say that no Approved can skip the check.
import ./menus { Tree }
import ./pack { Pack, back_key }
import ./template { allows, filled, longest_size }
import ./walker { Route }

// A pack, and the menu file that it was approved for.
pub type Approved { pub readonly pack: Pack, pub readonly tree: ProofOnly<Tree> }
  // No screen is cut off, whatever allowed values are inserted.
  claim every screen in @pack.screens {
    every values: Map<Text, Text> {
      if allows(screen.text(), values) { filled(screen.text(), values).size <= @tree.screen_bytes }
    }
  }

  // Each pinned sequence reaches its action.
  claim every pin in @tree.pins { @pack.leads_to(pin.keys, pin.action) }

  // Each action can be reached.
  claim every action: Text {
    if @tree.home.offers(action) {
      any keys: List<Text> { @pack.leads_to(keys, action) }
    }
  }

  // Back undoes any key that led to a screen.
  claim every from, screen in @pack.screens {
    every choice in screen.choices {
      if choice.key != back_key and choice.jump is :screen(to) {
        @pack.press(to, back_key) == :screen(from)
      }
    }
  }

pub type Broken = too_long | pin | unreachable | back

// `routes` only suggest how to reach the actions, so nothing depends on their being right.
pub fn approve(candidate: Pack, tree: Tree, routes: [Route]) -> Approved {
  claim if succeeds { result.pack == candidate and identical(result.tree, tree) }

  if not screens_fit(candidate, tree.screen_bytes) { fail Broken.too_long }
  if not tree.pins.all(pin => candidate.leads_to(pin.keys, pin.action)) { fail Broken.pin }
  if not reaches_all(candidate, tree.home.actions(), routes) { fail Broken.unreachable }
  if not backs_return(candidate) { fail Broken.back }

  Approved { pack: candidate, tree: proof_only(tree) }
}

fn screens_fit(candidate: Pack, limit: Size) -> Bool {
  candidate.screens.all(screen => longest_size(screen.text()) <= limit)
}

fn reaches_all(candidate: Pack, actions: [Text], routes: [Route]) -> Bool {
  claim if result {
    every action in actions {
      any keys: List<Text> { candidate.leads_to(keys, action) }
    }
  }

  route_to = Map.of(routes, route => (route.action, route.keys))
  for action in actions {
    keys = route_to.get(action) else return false
    if not candidate.leads_to(keys, action) { return false }
  }

  true
}

fn backs_return(candidate: Pack) -> Bool {
  for from, screen in candidate.screens {
    for choice in screen.choices {
      if choice.key != back_key and choice.jump is :screen(to) {
        if candidate.press(to, back_key) != :screen(from) { return false }
      }
    }
  }

  true
}
