// Checks that a pack shows the menu tree in the right words. It uses none of the layout's code.
import ./menus { Item, Menu }
import ./pack { Choice, Pack, back_key, more_key }
import ./translations { Translation }

// Whether the choice is one of the menu's own, and not More, Back or the main menu line.
spec fn is_item(choice: Choice) -> Bool {
  choice.key != more_key and choice.key != back_key and choice.jump != :screen(0)
}

// Whether this screen, and those that More leads on to, show the menu's items from `from` on: all
// of them and no others, in order, under the menu's title.
pub spec fn shows(pack: Pack, index: Int, menu: Menu, from: Int, words: Translation) -> Bool {
  screen = pack.screens.get(index) else return false
  end = from + screen.choices.count(choice => is_item(choice))
  if not 0 <= from < end <= menu.items.size { return false }

  words.titles.get(menu.name) == screen.title
    and every at in from..end {
      stands_for(pack, screen.choices[at - from], menu.items[at], words)
    }
    and match screen.choices.first_where(choice => choice.key == more_key) {
      some(more) => more.jump is :screen(next) and shows(pack, next, menu, end, words)
      none => end == menu.items.size
    }
}

// Whether the choice has the item's key and label, and starts its action or opens its menu.
pub spec fn stands_for(pack: Pack, choice: Choice, item: Item, words: Translation) -> Bool {
  choice.key == item.key and match item.target {
    :action(name) => words.labels.get(name) == choice.label and choice.jump == :action(name)
    :menu(inner) => words.labels.get(inner.name) == choice.label
      and choice.jump is :screen(to)
      and shows(pack, to, inner, 0, words)
  }
}

pub fn shows_menu(pack: Pack, first: Size, menu: Menu, words: Translation) -> Bool {
  claim result == shows(pack, first, menu, 0, words)

  var index = first, from: Size = 0
  loop {
    invariant shows(pack, first, menu, 0, words) == shows(pack, index, menu, from, words)

    screen = pack.screens.get(index) else return false
    end = from + screen.choices.count(choice => {
      choice.key != more_key and choice.key != back_key and choice.jump != :screen(0)
    })

    if end == from or end > menu.items.size { return false }
    if words.titles.get(menu.name) != screen.title { return false }
    for at in from..end {
      invariant every done in from..at {
        stands_for(pack, screen.choices[done - from], menu.items[done], words)
      }

      if not shows_item(pack, screen.choices[at - from], menu.items[at], words) { return false }
    }

    more = pack.press(index, more_key) else return end == menu.items.size
    :screen(next) = more else return false
    (index, from) = (next, end)
  }
}

fn shows_item(pack: Pack, choice: Choice, item: Item, words: Translation) -> Bool {
  claim result == stands_for(pack, choice, item, words)

  if choice.key != item.key or words.labels.get(item.name()) != choice.label { return false }
  match item.target {
    :action(name) => choice.jump is :action(reached) and reached == name
    :menu(inner) => choice.jump is :screen(to) and shows_menu(pack, to, inner, words)
  }
}
