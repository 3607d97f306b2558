import ./layout
import ./translations
import ./walker { Walker }

const menu_file: [u8] = embed "../example/menu.json"
const english: [u8] = embed "../example/translations/en.json"

// Approves the English example after a change. Its screens are home, bills and more bills.
fn approve_changed(change: fn(edit Pack)) -> Approved {
  tree = menus.parse(menu_file)
  var built = layout.lay_out(tree, "en", translations.parse(english, tree))
  routes = Walker.routes(built.encode())
  change(edit built)
  approve(built, tree, routes)
}

fn pad_home(edit built: Pack, size: Int) {
  missing = size - longest_size(built.screens[0].text())
  built.screens[0].title.push(:words("!".repeat(missing)))
}

test "a screen may be full, but not a byte over" {
  _ = approve_changed((edit built) => pad_home(edit built, 120))
  expect approve_changed((edit built) => pad_home(edit built, 121)) fails :too_long
}

test "a pack whose pinned keys go astray isn't approved" {
  expect approve_changed(
    (edit built) => built.screens[1].choices[1].jump = :action("pay_rent")
  ) fails :pin
  expect approve_changed(
    (edit built) => built.screens[0].choices[2].jump = :action("pay_water")
  ) fails :pin
}

test "a pack that loses or hides an action isn't approved, whatever the routes say" {
  expect approve_changed((edit built) => _ = built.screens[2].choices.remove(1)) fails :unreachable
  expect approve_changed((edit built) => built.screens[2].choices[2].key = "5") fails :unreachable
}

test "a pack whose Back is missing or skips a screen isn't approved" {
  expect approve_changed((edit built) => _ = built.screens[each(1, 2)].choices.pop()) fails :back
  expect approve_changed((edit built) => built.screens[2].choices[3].jump = :screen(0)) fails :back
}
