// What every pack promises to customers. The layout proposes a pack, and it's checked here without
// any of the layout's code. The claims say that no Approved can skip the check.
import ./menus { Tree }
import ./pack { Choice, Pack, back_key, more_key }
import ./template { allows, filled, longest_size }
import ./translations { Translation }
import ./walker { Route }
import ./wording { shows, shows_menu }

// A pack, and the menu file and translation that it was approved for.
pub type Approved {
  pub readonly pack: Pack,
  pub readonly tree: ProofOnly<Tree>,
  pub readonly words: ProofOnly<Translation>,
}
  // No screen is cut off, whatever allowed values are inserted.
  claim every screen in @pack.screens {
    every values: Map<Text, Text> {
      if allows(screen.text(), values) { filled(screen.text(), values).size <= @tree.screen_bytes }
    }
  }

  // What's allowed is what the menu file allows, and not some smaller size that the pack gives.
  claim @pack.screen_bytes == @tree.screen_bytes
  claim every screen in @pack.screens {
    every piece in screen.text() {
      if piece is :value(value) { @tree.values.get(value.name) == value.max_bytes }
    }
  }

  // Each pinned sequence reaches its action.
  claim every pin in @tree.pins { @pack.leads_to(pin.keys, pin.action) }

  // Each action can be reached.
  claim every action: Text {
    if @tree.home.offers(action) {
      any keys: List<Text> { @pack.leads_to(keys, action) }
    }
  }

  // Back undoes any key that led to a screen.
  claim every from, screen in @pack.screens {
    every choice in screen.choices {
      if choice.key != back_key and choice.jump is :screen(to) {
        @pack.press(to, back_key) == :screen(from)
      }
    }
  }

  // There's nothing to go back to from the first screen.
  claim @pack.press(0, back_key) is none

  // The screens show the menu tree, and each choice has the key, words and jump that belong to it.
  claim shows(@pack, 0, @tree.home, 0, @words)

  // Nobody starts an action other than the one whose words they read beside the key.
  claim every from, screen in @pack.screens {
    every choice in screen.choices {
      if @pack.press(from, choice.key) is :action(name) { @words.labels.get(name) == choice.label }
    }
  }

  // More and Back are called by their own names.
  claim every screen in @pack.screens {
    every choice in screen.choices {
      (if choice.key == more_key { choice.label == @words.more })
        and (if choice.key == back_key { choice.label == @words.back })
    }
  }

pub type Broken = too_long | limits | pin | unreachable | back | wording

// `routes` only suggest how to reach the actions, so nothing depends on their being right.
pub fn approve(candidate: Pack, tree: Tree, words: Translation, routes: [Route]) -> Approved {
  claim if succeeds {
    result.pack == candidate and identical(result.tree, tree) and identical(result.words, words)
  }

  if not screens_fit(candidate, tree.screen_bytes) { fail Broken.too_long }
  if not has_limits(candidate, tree) { fail Broken.limits }
  if not tree.pins.all(pin => candidate.leads_to(pin.keys, pin.action)) { fail Broken.pin }
  if not reaches_all(candidate, tree.home.actions(), routes) { fail Broken.unreachable }
  if not backs_return(candidate) or candidate.press(0, back_key) is not none { fail Broken.back }
  if not shows_menu(candidate, 0, tree.home, words) { fail Broken.wording }
  if not labels_match(candidate, words) { fail Broken.wording }

  Approved { pack: candidate, tree: proof_only(tree), words: proof_only(words) }
}

fn screens_fit(candidate: Pack, limit: Size) -> Bool {
  candidate.screens.all(screen => longest_size(screen.text()) <= limit)
}

fn has_limits(candidate: Pack, tree: Tree) -> Bool {
  candidate.screen_bytes == tree.screen_bytes and candidate.screens.all(screen => {
    screen.text().all(piece => match piece {
      :words(_) => true
      :value(value) => tree.values.get(value.name) == value.max_bytes
    })
  })
}

fn reaches_all(candidate: Pack, actions: [Text], routes: [Route]) -> Bool {
  claim if result {
    every action in actions {
      any keys: List<Text> { candidate.leads_to(keys, action) }
    }
  }

  route_to = Map.of(routes, route => (route.action, route.keys))
  for action in actions {
    keys = route_to.get(action) else return false
    if not candidate.leads_to(keys, action) { return false }
  }

  true
}

fn backs_return(candidate: Pack) -> Bool {
  claim if result {
    every from, screen in candidate.screens {
      every choice in screen.choices {
        if choice.key != back_key and choice.jump is :screen(to) {
          candidate.press(to, back_key) == :screen(from)
        }
      }
    }
  }

  for from, screen in candidate.screens {
    for choice in screen.choices {
      if choice.key != back_key and choice.jump is :screen(to) {
        if candidate.press(to, back_key) != :screen(from) { return false }
      }
    }
  }

  true
}

fn labels_match(candidate: Pack, words: Translation) -> Bool {
  for from, screen in candidate.screens {
    if not screen.choices.all(choice => label_matches(candidate, from, choice, words)) {
      return false
    }
  }

  true
}

fn label_matches(candidate: Pack, from: Size, choice: Choice, words: Translation) -> Bool {
  if choice.key == more_key and choice.label != words.more { return false }
  if choice.key == back_key and choice.label != words.back { return false }
  :action(name) = candidate.press(from, choice.key) else return true
  words.labels.get(name) == choice.label
}
