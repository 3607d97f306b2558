# Basic phone menu packs

`menupacks` turns a bank's menu tree and its translations into a pack of screens and jumps for each language. It decides where long menus split, adds More (98), Back (0) and an optional key for the main menu, keeps the key sequences that you pin, and keeps as many of the previous routes as it can. It replaces the older Python writer in legacy/, where screens were split by hand, and calls the older Python walker to compare routes with the previous packs.

## Running it
Build it with `stet build`, which needs Python 3.11 or later and a C compiler. That writes tmp/main, and tmp/main.foreign, which has to stay beside it. This takes over from a pack that the older writer made:

    mkdir tmp/old
    python3 legacy/pack_writer.py example/old-screens-en.json tmp/old/en.pack
    tmp/main example/menu.json example/translations --previous tmp/old --out tmp/new

It prints what became of the previous routes. A route is the keys that lead to an action without visiting a screen twice. Keys that now reach another action are marked `WRONG ACTION`.

    en: 3 screens, 7 of 8 routes kept
      changed: 4 reached order_cheques, and now has a wrong key; order_cheques is gone
      new: 5 reaches buy_airtime
      new: 6 reaches change_pin
      new: 3*98*6 reaches pay_rent
    fr: 4 screens, no previous pack
    sw: 3 screens, no previous pack

It also lists each way back that has changed. That's a key which led to its own screen or to one above it, and no longer leads to where that screen's keys do. These don't count as routes, and aren't listed if their own screen is gone. Last come the help screens, which had no action on or below them, if their keys now start one.

      changed: 3*98*0 went back to the first screen, and now stops at another menu
      changed: 2*2*8 went back to 2, and now has a wrong key
      WRONG ACTION: 2*9 went back to the first screen, and now reaches pay_rent
      WRONG ACTION: 5 opened a screen, and now reaches pay_rent

**A `WRONG ACTION` line refuses the packs,** after the whole report has been printed. Every other refusal comes first, and prints no report. Lines marked `changed` refuse nothing. To accept a wrong action, add its keys and its new action to `reassigned`, as in `{"2*9": "pay_rent"}`. An entry covers, in every language, each line whose keys are its own or begin with them, and now start its action. Keys match whole, so `1` covers `1*3` and not `10`. Such a line is marked `accepted`, and its route still isn't kept. Neither a pin nor retiring an action is consent, and consent retires nothing.

It needs no consent if a menu's key now starts that menu's only action. If 1 opened a screen with only "1 Send money", and now starts `send_money` itself, the route `1*1` is marked `changed`. That key led to no other action, and the report tells you of the change.

**The previous pack steers the split.** Of the layouts that fit and keep the pins, each language gets the one that keeps the most of its previous routes, leaving out those that press 0 or would go by way of the main menu line. That may take more screens, or split a menu that would fit on one. Of those that keep equally many, it gets the one with the fullest early screens, and a menu is settled before those below it. To split a menu as if there were no previous pack, name it in `resplit`, and take it out again afterwards.

**`main_menu_key` adds a line after each Back,** such as `00 Main menu`, which leads straight to the first screen. That includes the later screens of the home menu, and the first screen has neither line. It takes room like any other, so a menu may split sooner. A pin that goes by way of it is refused. In the report it's a way back like any other, so if you change or drop the key, each screen that had it is listed, unless that screen is gone.

No choice can share a screen with that line and have its key. So the packs are refused if a menu below the home menu uses the key. A choice of the home menu may, and is then kept on the first screen, or the packs are refused if it can't be.

A language that has a previous pack has to be in `languages` or `retired_languages`, or the packs are refused. A retired one gets only the line `sw: dropped, with all of its routes`, and each of its actions has to be in the menu tree or in `retired`. To rename a language, retire the old name and list the new one. **A renamed language's routes and ways back aren't compared,** so pin the routes that matter.

The folder after `--out` has to be new. Leave out `--previous` if there are no packs yet. Neither option may be given twice. The exit code is 1 if the packs are refused, 2 if the command line is wrong or an input can't be read or is misnamed, and 3 if the report or the packs can't be written.

A file in the previous folder is a pack if it begins with `MPK1`, or if its name ends in `.pack`. Each has to be named for exactly the language inside it, as `fr.pack` is for `fr`, so `fr.PACK` or a backup such as `fr.pack.bak` stops the run. So does any file there that can't be read. **Other files, and other folders, are ignored,** so nothing protects a pack that's in a subfolder or a zip file, or that has lost both its name and its first bytes.

The walker plays a pack as a phone would:

    python3 legacy/menu_walker.py tmp/new/sw.pack name=Amina
    python3 legacy/menu_walker.py tmp/new/sw.pack '3*98'
    python3 legacy/menu_walker.py tmp/new/sw.pack --routes

## The files that it reads
The menu file is JSON, like [example/menu.json](example/menu.json).

| Field | What it holds |
|-|-|
| `screen_bytes` | The most bytes of UTF-8 that a screen may show, up to 65,535 |
| `languages` | The languages to write |
| `choices` | The home menu. Each choice has a `key`, and either an `action`, or a `menu` and its own `choices` |
| `values` | Optional. The most bytes of each value that a text may insert, as `{name}` does |
| `main_menu_key` | Optional. The key that leads to the first screen, such as `"00"`. It's digits, and neither 0 nor 98 |
| `pins` | Optional. Key sequences, such as `3*98*4`, and the action that each has to reach |
| `resplit` | Optional. Menus that the previous packs don't steer, wherever they appear. The first is `home` |
| `reassigned` | Optional. Key sequences, of digits joined by `*`, and the new action that each may start |
| `retired` | Optional. Actions of the previous packs that are meant to go |
| `retired_languages` | Optional. Languages of the previous packs that are meant to go. None may also be in `languages` |

Each language has a file such as [example/translations/en.json](example/translations/en.json), with its words for `more` and `back`, `titles` for `home` and each other menu, and `labels` for each menu and action. With `main_menu_key`, it also needs `main_menu`, which follows the same rules as `more` and `back`, and is otherwise ignored. legacy/pack_format.py describes the packs.

A title or a label that the tree doesn't use is ignored, whatever its value, so long as the file is JSON. Any text that's used is refused if it's null, isn't text, or has half of an emoji, as `"Menu \ud83c"` does. The mark U+FFFD is accepted, since it's a whole character. A name that appears twice in `titles`, `labels`, `values`, `pins` or `reassigned` is refused, whether it's used or not.

Two choices of one menu can't have exactly the same label, even on different screens, unless they have the same name. Choices of different menus may. **Labels that are only nearly the same, or that are swapped, aren't caught.**

**The gateway has to check the values that it inserts.** This command only allows for their size in bytes. A customer's name with `2 Balance` on a line of its own would look like a choice, and a label that's only a value is blank if that value is empty. A title may have line breaks, so it can imitate a choice too, and any text may have direction marks. Neither is refused.

## How sure it is
**Proved of the packs**
- The menu tree has all that the menu file lists, and nothing else: its limits, languages, choices, `main_menu_key`, pins, `resplit`, `reassigned`, and retired actions and languages. Decoding the JSON is only tested.
- Packs are saved once, with one for each listed language, and each has passed the checks below against that tree. The only code that writes files adds a file named for each language, and never asks to replace a folder. What goes into those files is only tested.
- No allowed values make a text longer than the size that's counted for it.
- No two choices of one menu have the same label, unless they have the same name. The check for that refuses no other labels.
- No label's own words have a line break, of any kind that Unicode has. That doesn't cover the values that are inserted on the phone.

**Proved of the splits**
- A menu's split fits and keeps its pins. If none is found, none exists.
- No other layout of the whole tree that fits, and obeys the pins and `resplit`, keeps more of the previous routes. Routes that press 0 or go by way of the main menu line aren't counted.
- Within one menu, no split that keeps as many routes has fuller early screens.

These proofs take as given the size of each line, the screen that a pin or the main menu key needs a choice on, the previous routes, and the split that each `resplit` menu has to have. Working those out is only tested. So are settling a menu before those below it, and turning the splits into screens.

**Proved of the comparison with `--previous`**
- Each plain file in the previous folder is read as a pack, or was seen not to begin with `MPK1`, or else nothing is saved.
- Before anything is saved, each previous pack is compared with its language's new one, or else that language is in `retired_languages` and gets a line in the report. Either way, the pack's name matches the language inside it.
- No pack is written until the whole report has been printed, however the run ends.
- The report has a line for each of these, and counts nothing else as a change:
  - a route whose keys no longer reach its action with the last of them
  - a way back that has changed, unless its screen is gone
  - a help screen whose keys now start an action
- Such a line is marked `WRONG ACTION` if its keys now start another action, or `accepted` if an entry of `reassigned` covers that. Otherwise it has neither mark.
- No packs are saved if any of those lines is a `WRONG ACTION`.
- No pack is saved that can't reach an action of its previous pack, unless that action is retired. Nor are any saved if a retired language had an action that's neither in the menu tree nor retired.

These proofs have limits:
- They cover only what's directly in the previous folder. That it's the one folder that you gave, and that other files there stop nothing, are only tested.
- Keys that go back and then on to an action, such as `3*98*0*2`, aren't a route. If that Back now leads to another menu, it's reported as `changed`, and they may start another action without your consent.
- Reading each previous pack, and the walker's lists of its routes, ways back and help screens, are only tested. What the walker says of the new pack's routes is checked on every comparison, and a disagreement stops the program.
- The report's wording is only tested, apart from those two marks. So is putting each line under its own language.
- That a run refused for a wrong action still prints its report, and that accepted lines refuse nothing, are only tested.

**Checked on every pack before it's written** (src/rules.stet, src/wording.stet). It's proved that a pack which passes keeps these rules. A failure here would be a bug, and stops the program.
- Every screen fits the menu file's limit, whatever values within the file's limits are inserted.
- Each pinned sequence reaches its action.
- Each action of the tree can be reached.
- Back undoes any key that led to a screen, other than Back itself and the main menu line, and the first screen has no Back.
- With `main_menu_key`, every screen but the first ends with Back and then the main menu line, in its own label. Its key leads straight to the first screen, and no other line on its screen has that key.
- No other line but Back leads to the first screen. So that screen has no main menu line, and nor does a pack without `main_menu_key`.
- A menu's screens have its title, and all of its choices in order and no others. Each choice has its own key and label, and starts its own action or opens its own menu. More and Back have their own labels.
- No key starts an action other than the one whose label is beside it.

Those rules are about the pack before it's encoded, so the old walker also plays the bytes, and checks the sizes and the pins again. These rules and the comparison's proofs all rely on `Pack.press` to say what a key does, and that's only tested against the walker.

**Only tested**
- Reading the files, turning each language's file into its titles and labels, encoding packs, and all of the Python.
- That damaged text is refused, that unused translations stop nothing, and that a refusal names its entry.
- That the written packs show the right words, and that the whole command refuses only what's impossible. test/random_menus.py compares it with a search of every split.
- That the written packs have the best layout, ties included, and that steering never causes a refusal for lack of room. test/random_steering.py compares them with a search of every layout of the whole tree.
- That the walker lists every route, way back and help screen, that an action is called gone only if it is, and the rest of the report's wording and order. test/random_changes.py predicts the whole report or the refusal, for random changes to packs of the older writer, and random consent to them. It also presses every sequence of keys on both packs, and checks that none changes its action without a warning, unless it opens a screen that's gone. If that screen's keys now start an action, they or a route through them have to be in the report.
- That the report and the packs are as they were before there was a `main_menu_key`, if it isn't given. Besides the tests, 300 random menus were compared by hand with the earlier build's output.
- That a kill, a power cut, a failing disk or a second run leaves all of the packs or none, and that the previous packs stay as they were.
- Size: 24,000 actions in two languages, in menus of up to 40 choices, take about 4 seconds, or 6 with a main menu key. test/large.py also changes one of those actions, every Back, every label and every action, adds and drops a main menu key, and checks the report. A single menu's cost grows with the square of its length: measured by hand, in two languages, 5,000 choices took 2 seconds and 300 MB, and 24,000 took 43 seconds and 6 GB. With `--previous`, those took 6 seconds and 600 MB, and 155 seconds and 13 GB. Steering also takes longer the more choices fit on a screen. If `screen_bytes` goes from 160 to 65,535, menus of 40 choices take no longer, but one of 2,000 takes 26 seconds, and one of 5,000 takes over 5 minutes.
