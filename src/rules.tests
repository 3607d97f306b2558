import ./layout
import ./pack { Jump }
import ./walker { Walker }

const menu_file: [u8] = embed "../example/menu.json"
const english: [u8] = embed "../example/translations/en.json"

// The English example. Its screens are home, bills and more bills.
fn laid_out() -> (Tree, Translation, Pack) {
  tree = menus.parse(menu_file)
  words = translations.parse(english, tree)
  built = layout.lay_out(tree, "en", words, layout.measure(tree, words), [])
  (tree, words, built)
}

fn approve_changed(change: fn(edit Pack)) -> Approved {
  (tree, words, built) = laid_out()
  var changed = copy built
  change(edit changed)
  approve(changed, tree, words, Walker.routes(built.encode()))
}

// Approves the example with a longer greeting, which makes the home screen take this many bytes.
fn approve_padded(size: Int) -> Approved {
  (tree, _, built) = laid_out()
  missing = size - longest_size(built.screens[0].text())
  words = translations.parse(english.replace("Hello", "Hello" + "o".repeat(missing)), tree)
  var padded = built
  padded.screens[0].title = words.title("home")
  approve(padded, tree, words, Walker.routes(padded.encode()))
}

test "a screen may be full, but not a byte over" {
  _ = approve_padded(120)
  expect approve_padded(121) fails :too_long
}

test "a pack whose limits aren't those of the menu file isn't approved" {
  (tree, words, built) = laid_out()
  routes = Walker.routes(built.encode())
  var other = copy tree
  other.values["name"] = each(19, 21)
  expect approve(built, other, words, routes) fails :limits
  expect approve(Pack { ..built, screen_bytes: 121 }, tree, words, routes) fails :limits
}

test "a pack whose pinned keys go astray isn't approved" {
  expect approve_changed(
    (edit built) => built.screens[1].choices[1].jump = :action("pay_rent")
  ) fails :pin
  expect approve_changed(
    (edit built) => built.screens[0].choices[2].jump = :action("pay_water")
  ) fails :pin
}

test "a pack that loses or hides an action isn't approved, whatever the routes say" {
  expect approve_changed((edit built) => _ = built.screens[2].choices.remove(1)) fails :unreachable
  expect approve_changed((edit built) => built.screens[2].choices[2].key = "5") fails :unreachable
}

test "a pack whose Back is missing or skips a screen isn't approved" {
  expect approve_changed((edit built) => _ = built.screens[each(1, 2)].choices.pop()) fails :back
  expect approve_changed((edit built) => built.screens[2].choices[3].jump = :screen(0)) fails :back
}

test "a pack with a Back on its first screen isn't approved" {
  back = Choice {
    key: back_key,
    label: [:words("Back")],
    jump: each(Jump.screen(2), :action("balance")),
  }

  expect approve_changed((edit built) => built.screens[0].choices.push(back)) fails :back
}

test "a pack with one choice's words beside another's key isn't approved" {
  expect approve_changed((edit built) => {
    built.screens[0].choices.edit_two(1, each(0, 2, 4), (a, b) => swap(edit a.label, edit b.label))
  }) fails :wording

  expect approve_changed((edit built) => {
    built.screens[1].choices.edit_two(3, 4, (more, back) => swap(edit more.label, edit back.label))
  }) fails :wording
}

test "a pack that gives a choice another's key isn't approved, even with its own words" {
  (tree, words, built) = laid_out()
  var changed = built
  changed.screens[0].choices.edit_two(1, 4, (a, b) => swap(edit a.key, edit b.key))
  if each(false, true) { changed.screens[0].choices.swap(1, 4) }
  expect approve(changed, tree, words, Walker.routes(changed.encode())) fails :wording
}

test "a pack with a wrong title, or a choice too many or out of order, isn't approved" {
  expect approve_changed((edit built) => built.screens[each(0..3)].title = []) fails :wording
  expect approve_changed((edit built) => built.screens[0].choices.swap(3, 4)) fails :wording

  extra = Choice {
    key: each("6", "7", more_key),
    label: [:words("Rent")],
    jump: :action("pay_rent"),
  }

  expect approve_changed((edit built) => built.screens[2].choices.insert(3, extra)) fails :wording
}

test "a pack that drops a shortcut isn't approved, though its action can still be reached" {
  (tree, words, built) = laid_out()
  var with_shortcut = tree
  with_shortcut.home.items.push(menus.Item { key: "7", target: :action("pay_rent") })
  expect approve(built, with_shortcut, words, Walker.routes(built.encode())) fails :wording
}

// Approves the example with 00 as its main menu key, once its pack has been changed.
fn approve_keyed(change: fn(edit Pack)) -> Approved {
  tree = Tree { ..menus.parse(menu_file), main_menu_key: "00" }
  words = translations.parse(english.replace(`"more"`, `"main_menu": "Start", "more"`), tree)
  var built = layout.lay_out(tree, "en", words, layout.measure(tree, words), [])
  routes = Walker.routes(built.encode())
  change(edit built)
  approve(built, tree, words, routes)
}

const main_menu_line = Choice { key: "00", label: [:words("Start")], jump: :screen(0) }

test "a pack whose main menu line is missing, misplaced or repeated isn't approved" {
  expect approve_keyed((edit _built) => {}).pack.screens[2].choices[4] == main_menu_line
  expect approve_keyed((edit built) => _ = built.screens[each(1, 2)].choices.pop()) fails :main_menu
  expect approve_keyed((edit built) => built.screens[2].choices.swap(3, 4)) fails :main_menu
  expect approve_keyed((edit built) => {
    built.screens[2].choices.insert(3, Choice { ..main_menu_line, jump: :screen(each(0, 1)) })
  }) fails :main_menu
}

test "a pack whose main menu line has the wrong words or leads elsewhere isn't approved" {
  line = each(
    Choice { ..main_menu_line, label: [:words("Back")] },
    Choice { ..main_menu_line, jump: :screen(1) },
    Choice { ..main_menu_line, jump: :action("balance") },
  )

  expect approve_keyed((edit built) => built.screens[2].choices[4] = line) fails :main_menu
}

test "a main menu line isn't approved on the first screen, with another key, or with no key" {
  expect approve_keyed((edit built) => built.screens[0].choices.push(main_menu_line)) fails :back
  expect approve_keyed((edit built) => built.screens[2].choices[4].key = "9") fails :back
  expect approve_changed(
    (edit built) => built.screens[each(0..3)].choices.push(main_menu_line)
  ) fails :back
}
