# Basic phone menu packs

Customers with basic phones reach their bank through numbered text menus, which the bank stores as a *pack* of screens for each language. `menupacks` writes those packs from a menu file and its translations. It splits a long menu so that every screen fits, and adds More (98) and Back (0).

Customers learn their keys by heart. So the command also compares the new packs with the previous ones, and refuses them if familiar keys would start another action without the bank's consent.

## Try it
You need Stet, Python 3.11 or later, and a C compiler. Run these commands from the project's folder. They build the program, make an English pack with the older Python writer, and replace it with packs in three languages.

    stet build
    mkdir tmp/old
    python3 legacy/pack_writer.py example/old-screens-en.json tmp/old/en.pack
    tmp/main example/menu.json example/translations --previous tmp/old --out tmp/new

The last command prints this report. A *route* is the keys that lead to an action without visiting a screen twice, such as `3*98*6`.

    en: 3 screens, 7 of 8 routes kept
      changed: 4 reached order_cheques, and now has a wrong key; order_cheques is gone
      new: 5 reaches buy_airtime
      new: 6 reaches change_pin
      new: 3*98*6 reaches pay_rent
    fr: 4 screens, no previous pack
    sw: 3 screens, no previous pack

The Python walker plays a pack as a phone would. These show the first screen, the screen after two keys, and every route.

    python3 legacy/menu_walker.py tmp/new/sw.pack name=Amina
    python3 legacy/menu_walker.py tmp/new/sw.pack '3*98'
    python3 legacy/menu_walker.py tmp/new/sw.pack --routes

The folder after `--out` has to be new. The one after `--previous` holds a `LANGUAGE.pack` for each language, and you leave that option out if there are no packs yet. If you move tmp/main, keep tmp/main.foreign beside it.

The exit code is 1 if the packs are refused, 2 if the command line is wrong or an input is unreadable or misnamed, and 3 if the report or the packs can't be written.

## The menu file and its translations
The menu file is JSON, like [example/menu.json](example/menu.json). It has the tree of menus and actions that all the languages share. Only the first three fields are required.

| Field | What it holds |
|-|-|
| `screen_bytes` | The most bytes of UTF-8 that a screen may show, up to 65,535 |
| `languages` | The languages to write |
| `choices` | The home menu. Each choice has a `key`, and either an `action`, or a `menu` and its own `choices` |
| `values` | The most bytes of each value that a text may insert, as `{name}` does |
| `pins` | Key sequences, such as `3*98*4`, and the action that each has to reach in every language |
| `main_menu_key` | A key, such as `"00"`, for a line after each Back that leads to the first screen |
| `resplit` | Menus to split as if there were no previous packs. The top menu is named `home` |
| `reassigned` | Key sequences, and the new action that each may start |
| `retired` | Actions of the previous packs that are meant to go |
| `retired_languages` | Languages of the previous packs that are meant to go |

Each language has a file like [example/translations/en.json](example/translations/en.json). It gives the words for `more` and `back`, `titles` for `home` and each other menu, and `labels` for each menu and action. With `main_menu_key`, it also needs a `main_menu` label.

## Replacing the previous packs
Each language gets the layout that keeps the most of its previous routes, even if that takes more screens. The report then lists three kinds of change:
- A route no longer reaches its action with its last key.
- A *way back*, which is a key that led to its own screen or to one above it, now does something else.
- The keys to a *help screen*, which had no action on or below it, now start an action.

A line marked `changed` only informs you. If the keys now start another action, the line is marked `WRONG ACTION`, and no packs are written:

      WRONG ACTION: 2*9 went back to the first screen, and now reaches pay_rent

If you meant that change, add `"reassigned": {"2*9": "pay_rent"}` to the menu file, and the line will be marked `accepted`. The packs are also refused if an action or a language goes without being listed in `retired` or `retired_languages`.

[NOTES.md](NOTES.md) has the finer rules, and legacy/pack_format.py describes a pack's bytes.

## What is proved, and what is only tested
`stet prove` checks the proofs, and `stet test --scripts` runs the tests.

**These rules are checked on every pack before it's written,** and it's proved that a pack which passes keeps them. A failure would be a bug, and stops the program.
- Every screen fits its limit, whatever allowed values are inserted.
- Each pinned sequence reaches its action, and every action can be reached.
- Back undoes any choice or More that opened a screen, and the first screen has no Back.
- With `main_menu_key`, every screen but the first ends with Back and then the main menu line, whose key leads to the first screen. Only those two lines can lead there.
- A menu's screens show its title and just its own choices, in order, each with its own key, label and destination.

**These rules are proved for every input.**
- The program works from exactly what the decoded menu file lists, and saves one checked pack for each of its languages. It never asks to replace a folder.
- No label's own words have a line break, and no two choices of one menu have the same label unless they have the same name.
- A menu's split fits and keeps its pins, and if none is found, none exists. Of a menu's splits that keep equally many routes, it has the fullest early screens.
- No other layout that fits, and obeys the pins and `resplit`, keeps more previous routes. Routes that press 0 or use the main menu line aren't counted.
- Before anything is saved, each pack in the previous folder is compared with its language's new one, or is reported as retired. No plain file there is skipped unless it was seen not to begin as a pack does.
- The report has a line for each change of the three kinds above, except a way back whose screen is gone. A line is marked `WRONG ACTION` just if its keys now start another action, or `accepted` instead if `reassigned` covers that.
- No pack is written until the whole report has been printed. None is written if a line is marked `WRONG ACTION`, or if an action or a language goes without being retired.

**The rest is only tested,** and that includes what the proofs start from.
- Reading the command line and the files is only tested. So are refusing damaged text, ignoring unused translations and the wording of refusals.
- The proofs about splits take as given each line's size, the screens that pins and the main menu key need, and the split of each `resplit` menu. Working those out, breaking ties between menus and turning splits into screens are tested against a search of every layout. So is refusing only the menus that can't fit.
- The comparison takes the Python walker's lists of routes, ways back and help screens as given. Those lists, the report's other wording and order, and that an accepted line refuses nothing are tested against a separate model.
- The proofs are about a pack before it's encoded, and rely on `Pack.press` to say what a key does. Both that and the encoding are tested against the walker, which also plays each new pack's bytes on every run.
- Simulations test that a kill, a power cut, a failing disk or a second run leaves all of the packs or none. That the previous packs stay as they were is tested too.

## Limits
**The comparison misses some changes.**
- Only the last packs are compared, so a key that one release frees can get a new action in the next, without consent.
- A pack that's missing from the previous folder looks like a new language. So does one that's in a subfolder or a zip file, or that has lost both its name and its first bytes.
- A renamed language isn't compared with its old pack, so pin the routes that matter.
- Keys that go back and then on to an action, such as `3*98*0*2`, aren't a route. If that Back now leads to another menu, it's reported as `changed`, and they may start another action without consent.
- `new:` lines are for new actions, and not for new routes to old ones.
- An action may be both in the tree and in `retired`, with no warning.

**Some misleading screens are accepted.**
- Inserted values are only allowed for by their size, so the gateway that inserts them has to check them. A name with a line break could imitate a choice, and an empty value could leave a label blank.
- A title may have line breaks, so it can imitate a choice too, and any text may have direction marks.
- Labels that are swapped, or only nearly the same, aren't caught.
- A label that's only U+2800, the blank Braille cell, isn't counted as blank.
- The replacement mark U+FFFD is accepted, since it's a whole character.
- A submenu named `home` gets the first screen's title.
- The home menu may have a choice with the main menu key. A customer who presses that key once too often then makes that choice.

**The tools have limits too.**
- A link that leads out of the previous folder gives exit code 2.
- The older writer lets some mistakes through, such as `"action": 0`.
- 24,000 actions in two languages take a few seconds, in menus of up to 40 choices. But one menu's cost grows with the square of its length. With `--previous`, a menu of 5,000 choices takes about 6 seconds and 600 MB, and one of 24,000 takes 155 seconds and 13 GB.
- Huge screens are slow as well. If `screen_bytes` goes from 160 to 65,535, a menu of 5,000 choices takes minutes.
