# Reviews

## 2027-01-07, at aa62529
Two bugs, both small. Nothing wrong was found in the splitting, the pins, the steering or the main menu key's jumps.

### Bugs
**1. A previous pack named `sw.PACK` is skipped, so its keys can change their action, or its language can go, with exit 0.**
- Input: `--previous` has `en.pack` and `sw.PACK`. In the Swahili pack, 1 is `send_money` and 2 is `buy_airtime`. The menu file, like the English pack, has them the other way round, and has no `reassigned`.
- Right answer: exit 2, and no packs. README.md says that each previous pack has to be named exactly, as `fr.pack` is, and NOTES.md says that a misnamed one gives exit 2, "even if its language is in neither of the menu file's lists". Named `sw.pack`, it gives two `WRONG ACTION` lines and exit 1.
- What it did: printed `sw: 1 screen, no previous pack`, wrote both packs, and exited 0.
- There may be no hint at all. Write the example's packs, rename `sw.pack` to `sw.PACK`, take `sw` out of `languages`, and run again with those as `--previous`. It exits 0, writes no Swahili pack, and never mentions Swahili, against rule 8 of NOTES.md. The name `sw.pak` does the same.

**2. A damaged `main_menu` label is written to the pack, though the same text is refused as `more` or `back`.**
- Input: `"main_menu_key": "00"`, a menu with a submenu, and a translation with `"main_menu": "Menu \ud83c"`. That's half of an emoji, as a tool leaves when it cuts a text short.
- Right answer: exit 1. The ticket and README.md say that this label follows the same rules as `more` and `back`, and for either of those it's refused with "has half of a surrogate pair".
- What it did: exited 0 with no warning. Every screen but the first ends with `00 Menu �` (U+FFFD). With `"\udfe0"`, that mark is the whole label.

### For the owner to decide
Each of these was tried. The first five are gaps that README.md or NOTES.md names.
- **Keys that pass through a changed Back can start another action without consent.** If Back on an older pack's second page of bills went home, `3*98*0*2` sent money, and now pays the water bill. The report marks `3*98*0` as `changed`, and the packs are written. Should that need consent too?
- **A home choice may have the main menu key.** With `main_menu_key` 9 and a home choice `9 Send money`, `2*9*9` starts that action, so one press too many is enough. Nothing warns of it. This is the open question in NOTES.md.
- **A renamed language isn't compared.** Retiring `en` for `en-KE`, while swapping `send_money` and `buy_airtime`, exits 0 with no `WRONG ACTION` line.
- **A title or an inserted name can imitate a choice.** A title with the line `3 Loans`, and a name with the line `2 Balance`, both show as choices. You've left the values to the gateway, and allowed line breaks in titles.
- **One huge menu on huge screens is slow.** With 5,000 choices in two languages, raising `screen_bytes` from 160 to 65,535 took 167 seconds with `--previous`, and 2 with that menu in `resplit`. It isn't counted as a bug, since no basic phone has such a screen.
- **An unused label that's `null` refuses the packs,** though NOTES.md says that unused translations are ignored. The message is `"labels.*": is null`, which doesn't say which label. Nor does the message for a repeated label, pin or entry of `reassigned`.
- **A pack or a translation that's a link to another folder is refused** (exit 2, "access is denied"), with advice about package.stet that's meant for a programmer. A link to the whole previous folder works. README.md says neither.
- **A label that's only U+2800,** the blank Braille cell, isn't counted as blank.

### What else was tried
- 2,000 random menus with pins, values and main menu keys, against hand-split packs whose More and Back used 0, 00, 9 and `#`. A separate search of every layout agreed on the refusals and the routes kept. Sizes, Back, the main menu key, the report's routes and ways back, and consent were right too. Each pack, given back as the previous one, came out byte for byte the same.
- Odd keys, pins, limits and labels; action names that are empty or have NUL, line breaks or 70,000 bytes; repeated JSON fields; a byte order mark; Latin-1; menus 100 deep, and 300, which are refused.
- A pack cut short, a menu file from a pipe, a closed standard output, `--out` at or inside the previous folder, and four runs at once to one folder, of which one won.
- 24,000 actions in two languages: 2 seconds with every route pinned, and 5 with every route reassigned to one action.

## 2027-01-07, at 710c1a5
No new bug was found. This review looked where the one above didn't: at a series of releases, the command line, the Python process and the older tools. The code hasn't changed since then, so its two bugs are still open.

### For the owner to decide
Each of these was tried, and none breaks a stated rule. The first three can send a customer to the wrong action.
- **A key can get a new action without consent if that takes two releases.** In one, retire `order_cheques` at key 4, which is reported as `changed`. In the next, give 4 to a loan. That prints only `new: 4 reaches loan`, and exits 0, even if the first was out for only a day. Only the last packs are compared. Should a key that was freed need consent when it's used again?
- **Labels aren't compared, with the previous pack or with each other.** If a translation swaps the labels of `send_money` and `buy_airtime`, the report says "2 of 2 routes kept" and nothing else. Two different actions with the same label on one screen are written too. Should either be reported?
- **If `--previous` is given twice, the first folder is ignored.** With all three packs in the first and only the French one in the second, swapping two actions in English and Swahili exits 0. The only hint is "no previous pack", as for a new language, and a pack that's missing from the folder gets the same. The last `--out` wins too. Should a repeated option be refused, and a new language have to be named?
- **An action may be both in the tree and in `retired`,** with no warning. If a later edit drops it by mistake, that's only a `changed` line. A language in both of its lists is refused.
- **A submenu named `home` gets the first screen's title.** A "Home loans" menu with that name opens under "Hello {name}". NOTES.md says that menus with one name share their words, but this name is one that the bank didn't choose.
- **The older tools let some mistakes through.** The writer exits 0 when it shows a declared value `{first-name}` as plain words, turns `"action": 0` into a jump to the first screen, or keeps only the last of two screens with one name. A key that's a number, or a `screen_bytes` of 70,000, gives a traceback. The walker's command can't press a `*` key, so it refuses the route `**2` that it lists. The comparison handles that key correctly.

### What else was tried
- 400 random histories of six releases in three languages, each compared with the last packs written, while choices, labels, `screen_bytes`, `resplit` and the main menu key changed. 2,359 releases were written, 423 of them only after consent. These all held:
  - Screens fitted, and the counts of kept routes were right.
  - No sequence of up to five keys started different actions in two languages.
  - Copying the `WRONG ACTION` lines into `reassigned` always got the packs, and changed only the marks.
  - Taking `resplit` out afterwards changed nothing, and naming every menu in it gave the same packs as no `--previous`.
  - A language's pack and report were the same when it was built alone.
- 3,000 previous packs with damaged bytes and a correct checksum. Each gave exit 2 or was compared, and none panicked. Also older packs with no actions, an action on 0, `*` and `#` keys, and pages that each start again at 1.
- Options in any order, empty and odd paths, five umasks, an empty environment, Python's own variables, a link to the command, and a missing main.foreign. Only a limit of 100 KB on file size (`ulimit -f`) made it panic, in its first call to Python, with nothing written. 2 MB was enough.
- While a long report waited for its reader: a pause of over a minute, four kinds of signal, the previous pack emptied, and a folder or a link appearing at `--out`. Each left all of the packs or none. A signal leaves a hidden `.partial-tree-of-` folder beside `--out`, which the next run to that name removes.
- 24,000 actions in 22 languages took 9 seconds, or 23 with `--previous`, in under 200 MB. Menus 250 deep took 4 seconds and 1 GB with `--previous`.
