// The older Python menu walker. walker.py answers the port, by calling legacy/menu_walker.py.

pub data Route { keys: List<Text>, action: Text }

// A key that leads to its own screen or to one above it. `screen` is the keys that lead to its
// screen, and the first `depth` of them lead to where it goes.
pub data WayBack { screen: List<Text>, key: Text, depth: Size } where depth <= screen.size

// The keys that a customer presses, from the first screen, to go back this way.
pub fn WayBack.keys(self) -> List<Text> { @screen + [@key] }

// The same, for claims. It's kept apart, so that a slip in the code can't change them too.
pub spec fn keys_of(way: WayBack) -> [Text] { way.screen + [way.key] }

// The keys that lead straight to the screen that it goes back to.
pub fn WayBack.destination(self) -> [Text] { @screen[..@depth] }

// What customers may know of a pack. Each list is in the order of its screens and their choices.
pub data Survey {
  language: Text,
  routes: List<Route>,
  ways_back: List<WayBack>,
  help_screens: List<List<Text>>,  // The keys to each screen with no action on or below it.
}

// An action ends the menu, so keys reach it even if some are left over.
pub type Ending = action(Text) | screen | wrong_key

pub data BadPack { reason: Text }

pub port Walker {
  // Every way to an action that visits no screen twice.
  routes(pack: [u8]) readonly -> List<Route> fails BadPack

  // The language inside the pack, its routes, and the ways back and screens that they leave out.
  survey(pack: [u8]) readonly -> Survey fails BadPack

  // Where each sequence of keys leads.
  walk(pack: [u8], sequences: [List<Text>]) readonly -> List<Ending> fails BadPack
    guarded claim if succeeds { result.size == sequences.size }

  // Each screen as it's shown when every value is at its longest.
  longest_screens(pack: [u8]) readonly -> List<Text> fails BadPack
}
