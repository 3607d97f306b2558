// Turns the menu tree into one language's screens, with their More, Back and main menu choices.
import ./menus { Menu, Name, Tree }
import ./pack { Choice, Jump, Pack, Screen, back_key, more_key }
import ./split { Frame, Line }
import ./steering { Entry, Outline, Plan }
import ./template { Template, longest_size }
import ./translations { Translation }
import ./walker { Route }

pub data NoLayout { reason: Text }

// Measures every menu in one language's words, and refuses the first that can't be split.
pub fn measure(tree: Tree, words: Translation) -> Outline {
  measure_menu(tree.home, tree, false, words)
}

// `home` is what `measure` returned, and `known` has the routes of the language's previous pack.
pub fn lay_out(
  tree: Tree,
  language: Name,
  words: Translation,
  home: Outline,
  known: [Route],
) -> Pack {
  claim result.language == language and result.screen_bytes == tree.screen_bytes

  var built = Pack { language, screen_bytes: tree.screen_bytes, screens: [] }
  add_menu(edit built, tree.home, tree, steering.best_plan(home, known), none, words)
  built
}

// Adds the menu's pages, and then those of the menus below it. `parent` is the screen that offers
// this menu.
fn add_menu(
  edit built: Pack,
  menu: Menu,
  tree: Tree,
  plan: Plan,
  parent: Size?,
  words: Translation,
) {
  claim built.language == old built.language and built.screen_bytes == old built.screen_bytes

  cuts = plan.cuts
  first = built.screens.size
  page_count = cuts.size - 1
  built.screens.grow_by(page_count, Screen { title: words.title(menu.name), choices: [] })

  for page in 0..page_count {
    here = first + page
    var choices = List<Choice>()
    for at in cuts[page]..cuts[page + 1] {
      item = menu.items[at]
      jump: Jump = match item.target {
        :action(name) => :action(name)
        :menu(inner) => {
          inner_first = built.screens.size
          add_menu(edit built, inner, tree, plan.below[at], here, words)
          :screen(inner_first)
        }
      }

      choices.push(Choice { key: item.key, label: words.label(item.name()), jump })
    }

    if page < page_count - 1 {
      choices.push(Choice { key: more_key, label: copy words.more, jump: :screen(here + 1) })
    }

    previous: Size? = if page > 0 { here - 1 } else { parent }
    if previous is some(index) {
      choices.push(Choice { key: back_key, label: copy words.back, jump: :screen(index) })
      if tree.main_menu_key is some(key) {
        choices.push(Choice { key, label: copy words.main_menu_label(), jump: :screen(0) })
      }
    }

    built.screens[here].choices = choices
  }
}

fn line_size(key: Str, label: Template) -> Size { longest_size(pack.line(key, label)) }

fn measure_menu(menu: Menu, tree: Tree, has_parent: Bool, words: Translation) -> Outline {
  main_menu = tree.main_menu_key.map(key => line_size(key, words.main_menu_label())) else 0
  frame = Frame {
    limit: tree.screen_bytes,
    title: longest_size(words.title(menu.name)),
    more: line_size(more_key, words.more),
    back: line_size(back_key, words.back) + main_menu,
    has_parent,
  }

  // Only the home menu can have a choice with the main menu key, and only on the first screen.
  lines = menu.items.map(item => Line {
    bytes: line_size(item.key, words.label(item.name())),
    page: if item.key == tree.main_menu_key { 0 } else { item.pinned?.page },
  })

  unsteered = split.cuts(lines, frame) else fail refusal(menu, tree, lines, frame)
  entries = menu.items.map(item => Entry {
    key: item.key,
    target: match item.target {
      :action(name) => :action(name)
      :menu(inner) => :menu(measure_menu(inner, tree, true, words))
    },
  })

  Outline(entries, lines, frame, unsteered, tree.resplit.has(menu.name))
}

fn refusal(menu: Menu, tree: Tree, lines: [Line], frame: Frame) -> NoLayout {
  unpinned = lines.map(line => Line { bytes: line.bytes })
  if split.cuts(unpinned, frame) is none { return too_long(menu, lines, frame) }

  var reason = "menu {menu.name} can't be split to fit {frame.limit} bytes"
  if menu.items.first_where(item => item.key == tree.main_menu_key) is some(item) {
    reason.add(" with {item.name()} on the first screen (its key is the main_menu_key)")
  }

  pins = menu.items.filter_map(item => item.pinned.map(pinned => copy pinned.by))
  if not pins.is_empty() { reason.add(" and keep its pins: {pins.join(", ")}") }
  NoLayout { reason }
}

// If each choice fitted on a page of its own, there would be a split. So blame the longest.
fn too_long(menu: Menu, lines: [Line], frame: Frame) -> NoLayout {
  sizes = List.filled_by(lines.size, at => split.size_alone(lines, frame, at))
  worst = sizes.find_max_by(size => size) else panic("a menu has a choice")
  name = menu.items[worst].name()
  NoLayout {
    reason: "menu {menu.name} can't be split to fit {frame.limit} bytes: "
      + "a screen with only {name} takes {sizes[worst]}",
  }
}
