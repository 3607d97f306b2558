# Basic phone menu packs

`menupacks` turns a bank's menu tree and its translations into a pack of screens and jumps for each language. It decides where long menus split, adds More (98) and Back (0), and keeps the key sequences that you pin. It replaces the older Python writer in legacy/, where screens were split by hand, and calls the older Python walker to compare routes with the previous packs.

## Running it
Build it with `stet build`, which needs Python 3.11 or later and a C compiler. That writes tmp/main, and tmp/main.foreign, which has to stay beside it. This takes over from a pack that the older writer made:

    mkdir tmp/old
    python3 legacy/pack_writer.py example/old-screens-en.json tmp/old/en.pack
    tmp/main example/menu.json example/translations --previous tmp/old --out tmp/new

It prints what became of the previous routes. Keys that now reach another action are marked `WRONG ACTION`.

    en: 3 screens, 7 of 8 routes kept
      changed: 4 reached order_cheques, and now has a wrong key; order_cheques is gone
      new: 5 reaches buy_airtime
      new: 6 reaches change_pin
      new: 3*98*6 reaches pay_rent
    fr: 4 screens, no previous pack
    sw: 3 screens, no previous pack

The folder after `--out` has to be new. Leave out `--previous` if there are no packs yet. The exit code is 1 if the packs are refused, 2 if the command line is wrong or an input can't be read, and 3 if the packs or the report can't be written.

The walker plays a pack as a phone would:

    python3 legacy/menu_walker.py tmp/new/sw.pack name=Amina
    python3 legacy/menu_walker.py tmp/new/sw.pack '3*98'
    python3 legacy/menu_walker.py tmp/new/sw.pack --routes

## The files that it reads
The menu file is JSON, like [example/menu.json](example/menu.json).

| Field | What it holds |
|-|-|
| `screen_bytes` | The most bytes of UTF-8 that a screen may show, up to 65,535 |
| `languages` | The languages to write |
| `choices` | The home menu. Each choice has a `key`, and either an `action`, or a `menu` and its own `choices` |
| `values` | Optional. The most bytes of each value that a text may insert, as `{name}` does |
| `pins` | Optional. Key sequences, such as `3*98*4`, and the action that each has to reach |
| `retired` | Optional. Actions of the previous packs that are meant to go |

Each language has a file such as [example/translations/en.json](example/translations/en.json), with its words for `more` and `back`, `titles` for `home` and each other menu, and `labels` for each menu and action. legacy/pack_format.py describes the packs.

## How sure it is
**Proved**
- Given the sizes of a menu's lines and the screens that its pins need, the split that's chosen fits and keeps those pins. No split is found only if none exists. Working out those sizes and screens is only tested.
- No allowed values make a text longer than the size that's counted for it.
- Of the routes that the walker lists, those picked out as changed are exactly the previous ones that the new pack lacks. Listing routes and wording the report are only tested.

**Checked on every pack before it's written** (src/rules.stet). It's proved that a pack which passes keeps these rules, and the only code that writes files takes only such packs. A failure here would be a bug, and stops the program.
- Every screen fits, whatever allowed values are inserted.
- Each pinned sequence reaches its action.
- Each action of the tree can be reached.
- Back undoes any key that led to a screen.

Those rules are about the pack before it's encoded, so the old walker also plays the bytes, and checks the sizes and the pins again.

**Only tested**
- Reading the files, encoding packs, refusing to lose an action that isn't retired, and all of the Python.
- That the screens show the right words, and that the whole command refuses only what's impossible. test/random_menus.py compares it with a search of every split.
- That a kill, a power cut, a failing disk or a second run leaves all of the packs or none.
- Size: 24,000 actions in two languages take about 3 seconds.
