// The menu file: the tree of menus and actions that all the languages share.
import json { Json }
import ./consent { Consent, Reassignment }
import ./json_entries
import ./pack { back_key, more_key }
import ./template { ByteLimit }

// The name of a language or a menu. An action's may be any text, as it could in the older packs.
pub type Name = Text where is_name(it), "must be letters, digits, _ or -"

pub type Key = Text
  where is_digits(it) and it != back_key and it != more_key,
    "must be digits, and not 0 (Back) or 98 (More)"

fn is_name(text: Str) -> Bool {
  not text.is_empty() and text.bytes.all(c => c.is_letter() or c.is_digit() or c is '_' | '-')
}

fn is_digits(text: Str) -> Bool { not text.is_empty() and text.bytes.all(c => c.is_digit()) }

pub data Menu { name: Name, items: List<Item> }
pub data Item { key: Key, target: Target, pinned: Pinned? = none }
pub type Target = action(Text) | menu(Menu)

// Keys that customers have memorized, and the action that they have to reach.
pub data Pin { keys: List<Text>, action: Text }

// The page of its menu, from 0, that a pin needs an item to be on. `by` is that pin's keys.
pub data Pinned { page: Size, by: Text }

pub data Tree {
  screen_bytes: ByteLimit,
  languages: List<Name>,
  values: Map<Text, ByteLimit>,
  main_menu_key: Key?,  // On every screen but the first, it leads to the first.
  home: Menu,
  pins: List<Pin>,
  reassigned: Consent,
  resplit: Set<Text>,            // The names of the menus that the previous packs don't steer.
  retired: Set<Text>,            // Actions of the previous packs that are meant to go.
  retired_languages: Set<Text>,  // Likewise for their languages, which may be any text.
}

pub data BadMenus { reason: Text }

data TreeJson {
  screen_bytes: ByteLimit,
  languages: List<Name>,
  values: Map<Text, ByteLimit> = Map(),
  main_menu_key: Key?,
  choices: List<ItemJson>,
  pins: Map<Text, Text> = Map(),
  reassigned: Map<Text, Text> = Map(),
  resplit: List<Text> = [],
  retired: List<Text> = [],
  retired_languages: List<Text> = [],
}

TreeJson is Json { null_is_none = false }

data ItemJson is Json { key: Key, action: Text?, menu: Name?, choices: List<ItemJson>? }

// Whether the menu has these choices and no others, in their order, all the way down.
spec fn has_choices(menu: Menu, choices: [ItemJson]) -> Bool {
  menu.items.size == choices.size and every at, item in menu.items {
    item.key == choices[at].key and match item.target {
      :action(name) => choices[at].action == name and choices[at].choices is none
      :menu(inner) => choices[at].menu == inner.name
        and choices[at].action is none
        and choices[at].choices is some(below)
        and has_choices(inner, below)
    }
  }
}

// Whether the tree has all that the file lists, and nothing else.
spec fn is_read_from(tree: Tree, given: TreeJson) -> Bool {
  tree.screen_bytes == given.screen_bytes
    and tree.languages == given.languages
    and tree.values == given.values
    and tree.main_menu_key == given.main_menu_key
    and has_choices(tree.home, given.choices)
    and are_pins(tree.pins, given.pins)
    and are_reassignments(tree.reassigned.entries, given.reassigned)
    and every name: Text { tree.resplit.has(name) == given.resplit.has(name) }
    and every action: Text { tree.retired.has(action) == given.retired.has(action) }
    and every language: Text {
      tree.retired_languages.has(language) == given.retired_languages.has(language)
    }
}

spec fn are_pins(pins: [Pin], given: Map<Text, Text>) -> Bool {
  listed = given.entry_list()
  pins.size == listed.size and every at, pin in pins {
    are_dialed_as(pin.keys, listed[at].key) and pin.action == listed[at].value
  }
}

spec fn are_reassignments(entries: [Reassignment], given: Map<Text, Text>) -> Bool {
  listed = given.entry_list()
  entries.size == listed.size and every at, entry in entries {
    are_dialed_as(entry.keys, listed[at].key) and entry.action == listed[at].value
  }
}

spec fn are_dialed_as(keys: [Text], dialed: Str) -> Bool {
  written = dialed.parts('*')
  keys.size == written.size and every at, key in keys { key.bytes == written[at] }
}

pub fn parse(source: [u8]) -> Tree {
  claim if succeeds {
    any json.decode_strict<TreeJson>(decoded, _, _) returned given {
      decoded == source and is_read_from(result, given)
    }
  }

  build_tree(read_json(source) catch e { fail BadMenus { reason: json_entries.explain(e) } })
}

fn read_json(source: [u8]) -> TreeJson {
  json.decode_strict<TreeJson>(source) catch e {
    if e.cause is :duplicate_name { refuse_repeated_entries(source) }
    fail e
  }
}

// std/json finds a repeated entry too, but cuts a long name short. This gives all of it.
fn refuse_repeated_entries(source: [u8]) {
  file = json_entries.parse(source)
  for field in ["values", "pins", "reassigned"] {
    object = file.root().get(field) else continue
    json_entries.refuse_repeated_names(object, "{field}.")
  }
}

fn build_tree(given: TreeJson) -> Tree {
  claim if succeeds { is_read_from(result, given) }

  if given.languages.is_empty() { fail BadMenus { reason: "there are no languages" } }
  if repeated(given.languages) is some(language) {
    fail BadMenus { reason: "the language {language} is listed twice" }
  }

  retired_languages = Set.of(given.retired_languages)
  if given.languages.first_where(language => retired_languages.has(language)) is some(language) {
    fail BadMenus { reason: "the language {language} is in both languages and retired_languages" }
  }

  var home = build_menu("home", given.choices), pins = List<Pin>()
  for dialed, action in given.pins {
    pin = Pin { keys: split_keys(dialed), action }
    home.place_pin(pin, 0, given.main_menu_key)
    pins.push(pin)
  }

  if given.main_menu_key is some(key) { home.check_free_below(key) }

  menu_names = Set.of(home.menu_names())
  if given.resplit.first_where(name => not menu_names.has(name)) is some(name) {
    fail BadMenus { reason: "resplit names \"{name}\", which isn't a menu" }
  }

  Tree {
    screen_bytes: given.screen_bytes,
    languages: given.languages,
    values: given.values,
    main_menu_key: given.main_menu_key,
    home,
    pins,
    reassigned: Consent(read_reassigned(given.reassigned)),
    resplit: Set.of(given.resplit),
    retired: Set.of(given.retired),
    retired_languages,
  }
}

fn split_keys(dialed: Str) -> List<Text> { dialed.split('*').map(key => Text(key)) }

fn read_reassigned(given: Map<Text, Text>) -> List<Reassignment> {
  claim if succeeds { are_reassignments(result, given) }

  var entries = List<Reassignment>()
  for dialed, action in given {
    entry = Reassignment { keys: split_keys(dialed), action }
    if not entry.keys.all(key => is_digits(key)) {
      fail BadMenus {
        reason: "reassigned has the keys \"{dialed}\", which aren't digits joined by *",
      }
    }

    entries.push(entry)
  }

  entries
}

fn build_menu(name: Name, choices: [ItemJson]) -> Menu {
  claim if succeeds { result.name == name and has_choices(result, choices) }

  if choices.is_empty() { fail BadMenus { reason: "menu {name} has no choices" } }
  if repeated(choices.map(choice => choice.key)) is some(key) {
    fail BadMenus { reason: "menu {name} uses key {key} twice" }
  }

  var items = List<Item>()
  for choice in choices {
    target: Target = match (choice.action, choice.menu, choice.choices) {
      (some(action), none, none) => :action(action)
      (none, some(menu), some(inner)) => :menu(build_menu(menu, inner))
      else => fail BadMenus {
        reason: "key {choice.key} of menu {name} needs either an action, or a menu and its choices",
      }
    }

    items.push(Item { key: choice.key, target })
  }

  Menu { name, items }
}

// Follows a pin's keys from position `from`, and marks the page that each item on the way needs.
fn Menu.place_pin(edit self, pin: Pin, from: Size, main_menu_key: Key?) {
  // It changes nothing but those marks.
  claim @name == old @name
  claim every choices: List<ItemJson> {
    if has_choices(old self, choices) { has_choices(self, choices) }
  }

  page = pin.keys[from..].find_where(key => key != more_key)
    else fail pin.refusal("ends at menu {@name}, before any action")
  key = pin.keys[from + page]
  if key == back_key {
    fail pin.refusal("presses Back, so pin the direct route instead")
  }

  // A pin's first key is pressed on the first screen, which has no main menu line.
  if from + page > 0 and key == main_menu_key {
    fail pin.refusal("presses the main_menu_key, so pin the direct route instead")
  }

  at = @items.find_where(item => item.key == key)
    else fail pin.refusal("presses \"{key}\", which isn't a key of menu {@name}")
  edit item = @items[at]
  if item.pinned is some(other) and other.page != page {
    fail pin.refusal("and pin {other.by} need {item.name()} on different screens")
  }

  item.pinned = Pinned { page, by: pin.keys.join("*") }
  next = from + page + 1
  match edit item.target {
    :menu(inner) => inner.place_pin(pin, next, main_menu_key)
    :action(name) => {
      if next < pin.keys.size { fail pin.refusal("reaches {name} before its last key") }
      if name != pin.action { fail pin.refusal("reaches {name}, and not {pin.action}") }
    }
  }
}

fn Pin.refusal(self, problem: Str) -> BadMenus {
  BadMenus { reason: "pin {@keys.join("*")} {problem}" }
}

// Every screen of a menu below this one has the main menu line, so none of its choices can have
// that line's key.
fn Menu.check_free_below(self, main_menu_key: Key) {
  for item in @items {
    :menu(inner) = item.target else continue
    if inner.items.any(below => below.key == main_menu_key) {
      fail BadMenus {
        reason: "menu {inner.name} uses key {main_menu_key}, which is the main_menu_key",
      }
    }

    inner.check_free_below(main_menu_key)
  }
}

fn repeated(words: [Text]) -> Text? {
  var seen = Set<Text>()
  for word in words {
    if seen.has(word) { return word }
    seen.add(word)
  }

  none
}

// The name that the item's label has in the translations.
pub fn Item.name(self) -> Str {
  match @target {
    :action(name) => name
    :menu(menu) => menu.name
  }
}

// This menu's name, and those of the menus below it.
fn Menu.menu_names(self) -> List<Text> {
  var found: List<Text> = [@name]
  for item in @items {
    if item.target is :menu(inner) { found.append(inner.menu_names()) }
  }

  found
}

// Whether the action is in this menu, or in one below it.
pub spec fn Menu.offers(self, action: Str) -> Bool {
  any item in @items {
    match item.target {
      :action(name) => name == action
      :menu(inner) => inner.offers(action)
    }
  }
}

pub fn Menu.actions(self) -> List<Text> {
  claim every action: Text { result.has(action) == @offers(action) }

  var found = List<Text>()
  for item in @items {
    match item.target {
      :action(name) => found.push(name)
      :menu(menu) => found.append(menu.actions())
    }
  }

  found
}
