// Has the old walker play a new pack's bytes, since it's the walker that customers will meet.
import ./menus { Tree }
import ./pack { Pack }
import ./rules { Approved }
import ./translations { Translation }
import ./walker { Walker }

// The layout refuses whatever can't be kept, so a pack that fails here shows a bug, and panics.
pub fn rehearse(candidate: Pack, tree: Tree, words: Translation) -> Approved {
  proved require words.tells_apart(tree.home)
  claim if succeeds {
    result.pack == candidate and identical(result.tree, tree) and identical(result.words, words)
  }

  bytes = candidate.encode()
  routes = Walker.routes(bytes) catch e { panic("the walker can't read a new pack: {e.reason}") }
  shown = Walker.longest_screens(bytes) catch e {
    panic("the walker can't read a new pack: {e.reason}")
  }

  if shown.any(text => text.size > tree.screen_bytes) {
    panic("the walker shows a screen that's too long")
  }

  actions = Map.of(routes, route => (route.keys, route.action))
  if not tree.pins.all(pin => actions.get(pin.keys) == pin.action) {
    panic("the walker doesn't follow a pin")
  }

  rules.approve(candidate, tree, words, routes) catch broken {
    panic("the layout broke a rule: {broken.name}")
  }
}
