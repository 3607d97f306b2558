// What every pack promises to customers. The layout proposes a pack, and it's checked here without
// any of the layout's code. The claims say that no Approved can skip the check.
import ./menus { Tree }
import ./pack { Choice, Pack, Screen, back_key, more_key }
import ./template { allows, filled, longest_size }
import ./translations { Translation }
import ./walker { Route }
import ./wording { shows, shows_menu }

// A pack, and the menu file and translation that it was approved for.
pub type Approved {
  pub readonly pack: Pack,
  pub readonly tree: ProofOnly<Tree>,
  pub readonly words: ProofOnly<Translation>,
}
  // No screen is cut off, whatever allowed values are inserted.
  claim every screen in @pack.screens {
    every values: Map<Text, Text> {
      if allows(screen.text(), values) { filled(screen.text(), values).size <= @tree.screen_bytes }
    }
  }

  // What's allowed is what the menu file allows, and not some smaller size that the pack gives.
  claim @pack.screen_bytes == @tree.screen_bytes
  claim every screen in @pack.screens {
    every piece in screen.text() {
      if piece is :value(value) { @tree.values.get(value.name) == value.max_bytes }
    }
  }

  // Each pinned sequence reaches its action.
  claim every pin in @tree.pins { @pack.leads_to(pin.keys, pin.action) }

  // Each action can be reached.
  claim every action: Text {
    if @tree.home.offers(action) {
      any keys: List<Text> { @pack.leads_to(keys, action) }
    }
  }

  // Back undoes any key that led to a screen, other than Back itself and the main menu line.
  claim every from, screen in @pack.screens {
    every choice in screen.choices {
      if leads_on(from, choice, @tree) and choice.jump is :screen(to) {
        @pack.press(to, back_key) == :screen(from)
      }
    }
  }

  // There's nothing to go back to from the first screen.
  claim @pack.press(0, back_key) is none

  // With a main menu key, every screen but the first ends with Back and then the main menu line.
  claim if @tree.main_menu_key is some(key) {
    every from, screen in @pack.screens {
      if from > 0 {
        screen.choices.size >= 2
          and screen.choices[screen.choices.size - 2].key == back_key
          and screen.choices[screen.choices.size - 1].key == key
          and @words.main_menu == screen.choices[screen.choices.size - 1].label
      }
    }
  }

  // On each of those screens, that key takes me straight to the first one, and nothing else that
  // I'm offered there has it.
  claim if @tree.main_menu_key is some(key) {
    every from, screen in @pack.screens {
      if from > 0 {
        @pack.press(from, key) == :screen(0)
          and screen.choices.count(choice => choice.key == key) == 1
      }
    }
  }

  // No other line but Back leads to the first screen. So that screen has no main menu line, and
  // nor does a pack without the key.
  claim every from, screen in @pack.screens {
    every choice in screen.choices {
      if choice.jump == :screen(0) {
        from > 0 and (choice.key == back_key or choice.key == @tree.main_menu_key)
      }
    }
  }

  // The screens show the menu tree, and each choice has the key, words and jump that belong to it.
  claim shows(@pack, 0, @tree.home, 0, @words)

  // I can't mistake one choice of a menu for another, whichever of its screens they're on.
  claim @words.tells_apart(@tree.home)

  // Nobody starts an action other than the one whose words they read beside the key.
  claim every from, screen in @pack.screens {
    every choice in screen.choices {
      if @pack.press(from, choice.key) is :action(name) { @words.labels.get(name) == choice.label }
    }
  }

  // More and Back are called by their own names.
  claim every screen in @pack.screens {
    every choice in screen.choices {
      (if choice.key == more_key { choice.label == @words.more })
        and (if choice.key == back_key { choice.label == @words.back })
    }
  }

pub type Broken = too_long | limits | pin | unreachable | back | main_menu | wording

// `routes` only suggest how to reach the actions, so nothing depends on their being right.
pub fn approve(candidate: Pack, tree: Tree, words: Translation, routes: [Route]) -> Approved {
  proved require words.tells_apart(tree.home)
  claim if succeeds {
    result.pack == candidate and identical(result.tree, tree) and identical(result.words, words)
  }

  if not screens_fit(candidate, tree.screen_bytes) { fail Broken.too_long }
  if not has_limits(candidate, tree) { fail Broken.limits }
  if not tree.pins.all(pin => candidate.leads_to(pin.keys, pin.action)) { fail Broken.pin }
  if not reaches_all(candidate, tree.home.actions(), routes) { fail Broken.unreachable }
  if not backs_return(candidate, tree) or candidate.press(0, back_key) is not none {
    fail Broken.back
  }

  if not has_main_menu_lines(candidate, tree, words) { fail Broken.main_menu }
  if not shows_menu(candidate, 0, tree.home, words) { fail Broken.wording }
  if not labels_match(candidate, words) { fail Broken.wording }

  Approved { pack: candidate, tree: proof_only(tree), words: proof_only(words) }
}

fn screens_fit(candidate: Pack, limit: Size) -> Bool {
  candidate.screens.all(screen => longest_size(screen.text()) <= limit)
}

fn has_limits(candidate: Pack, tree: Tree) -> Bool {
  candidate.screen_bytes == tree.screen_bytes and candidate.screens.all(screen => {
    screen.text().all(piece => match piece {
      :words(_) => true
      :value(value) => tree.values.get(value.name) == value.max_bytes
    })
  })
}

fn reaches_all(candidate: Pack, actions: [Text], routes: [Route]) -> Bool {
  claim if result {
    every action in actions {
      any keys: List<Text> { candidate.leads_to(keys, action) }
    }
  }

  route_to = Map.of(routes, route => (route.action, route.keys))
  for action in actions {
    keys = route_to.get(action) else return false
    if not candidate.leads_to(keys, action) { return false }
  }

  true
}

// Whether this choice of the screen `from` is neither Back nor the main menu line.
spec fn leads_on(from: Int, choice: Choice, tree: Tree) -> Bool {
  choice.key != back_key and (from == 0 or choice.key != tree.main_menu_key)
}

fn backs_return(candidate: Pack, tree: Tree) -> Bool {
  claim if result {
    every from, screen in candidate.screens {
      every choice in screen.choices {
        if leads_on(from, choice, tree) and choice.jump is :screen(to) {
          candidate.press(to, back_key) == :screen(from)
        }
      }
    }
  }

  for from, screen in candidate.screens {
    for choice in screen.choices {
      is_way_back = choice.key == back_key or (from > 0 and choice.key == tree.main_menu_key)
      if not is_way_back and choice.jump is :screen(to) {
        if candidate.press(to, back_key) != :screen(from) { return false }
      }
    }
  }

  true
}

fn has_main_menu_lines(candidate: Pack, tree: Tree, words: Translation) -> Bool {
  key = tree.main_menu_key else return true
  for from, screen in candidate.screens {
    if from > 0 and not ends_with_main_menu(screen, key, words) { return false }
  }

  true
}

fn ends_with_main_menu(screen: Screen, key: Text, words: Translation) -> Bool {
  [.., back, last] = screen.choices else return false
  back.key == back_key
    and last.key == key
    and words.main_menu == last.label
    and last.jump == :screen(0)
    and screen.choices.count(choice => choice.key == key) == 1
}

fn labels_match(candidate: Pack, words: Translation) -> Bool {
  for from, screen in candidate.screens {
    if not screen.choices.all(choice => label_matches(candidate, from, choice, words)) {
      return false
    }
  }

  true
}

fn label_matches(candidate: Pack, from: Size, choice: Choice, words: Translation) -> Bool {
  if choice.key == more_key and choice.label != words.more { return false }
  if choice.key == back_key and choice.label != words.back { return false }
  :action(name) = candidate.press(from, choice.key) else return true
  words.labels.get(name) == choice.label
}
