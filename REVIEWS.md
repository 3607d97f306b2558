# Reviews

## 2027-01-07, at aa62529
Two bugs, both small. Nothing wrong was found in the splitting, the pins, the steering or the main menu key's jumps.

### Bugs
**1. A previous pack named `sw.PACK` is skipped, so its keys can change their action, or its language can go, with exit 0.**
- Input: `--previous` has `en.pack` and `sw.PACK`. In the Swahili pack, 1 is `send_money` and 2 is `buy_airtime`. The menu file, like the English pack, has them the other way round, and has no `reassigned`.
- Right answer: exit 2, and no packs. README.md says that each previous pack has to be named exactly, as `fr.pack` is, and NOTES.md says that a misnamed one gives exit 2, "even if its language is in neither of the menu file's lists". Named `sw.pack`, it gives two `WRONG ACTION` lines and exit 1.
- What it did: printed `sw: 1 screen, no previous pack`, wrote both packs, and exited 0.
- There may be no hint at all. Write the example's packs, rename `sw.pack` to `sw.PACK`, take `sw` out of `languages`, and run again with those as `--previous`. It exits 0, writes no Swahili pack, and never mentions Swahili, against rule 8 of NOTES.md. The name `sw.pak` does the same.

**2. A damaged `main_menu` label is written to the pack, though the same text is refused as `more` or `back`.**
- Input: `"main_menu_key": "00"`, a menu with a submenu, and a translation with `"main_menu": "Menu \ud83c"`. That's half of an emoji, as a tool leaves when it cuts a text short.
- Right answer: exit 1. The ticket and README.md say that this label follows the same rules as `more` and `back`, and for either of those it's refused with "has half of a surrogate pair".
- What it did: exited 0 with no warning. Every screen but the first ends with `00 Menu �` (U+FFFD). With `"\udfe0"`, that mark is the whole label.

### For the owner to decide
Each of these was tried. The first five are gaps that README.md or NOTES.md names.
- **Keys that pass through a changed Back can start another action without consent.** If Back on an older pack's second page of bills went home, `3*98*0*2` sent money, and now pays the water bill. The report marks `3*98*0` as `changed`, and the packs are written. Should that need consent too?
- **A home choice may have the main menu key.** With `main_menu_key` 9 and a home choice `9 Send money`, `2*9*9` starts that action, so one press too many is enough. Nothing warns of it. This is the open question in NOTES.md.
- **A renamed language isn't compared.** Retiring `en` for `en-KE`, while swapping `send_money` and `buy_airtime`, exits 0 with no `WRONG ACTION` line.
- **A title or an inserted name can imitate a choice.** A title with the line `3 Loans`, and a name with the line `2 Balance`, both show as choices. You've left the values to the gateway, and allowed line breaks in titles.
- **One huge menu on huge screens is slow.** With 5,000 choices in two languages, raising `screen_bytes` from 160 to 65,535 took 167 seconds with `--previous`, and 2 with that menu in `resplit`. It isn't counted as a bug, since no basic phone has such a screen.
- **An unused label that's `null` refuses the packs,** though NOTES.md says that unused translations are ignored. The message is `"labels.*": is null`, which doesn't say which label. Nor does the message for a repeated label, pin or entry of `reassigned`.
- **A pack or a translation that's a link to another folder is refused** (exit 2, "access is denied"), with advice about package.stet that's meant for a programmer. A link to the whole previous folder works. README.md says neither.
- **A label that's only U+2800,** the blank Braille cell, isn't counted as blank.

### What else was tried
- 2,000 random menus with pins, values and main menu keys, against hand-split packs whose More and Back used 0, 00, 9 and `#`. A separate search of every layout agreed on the refusals and the routes kept. Sizes, Back, the main menu key, the report's routes and ways back, and consent were right too. Each pack, given back as the previous one, came out byte for byte the same.
- Odd keys, pins, limits and labels; action names that are empty or have NUL, line breaks or 70,000 bytes; repeated JSON fields; a byte order mark; Latin-1; menus 100 deep, and 300, which are refused.
- A pack cut short, a menu file from a pipe, a closed standard output, `--out` at or inside the previous folder, and four runs at once to one folder, of which one won.
- 24,000 actions in two languages: 2 seconds with every route pinned, and 5 with every route reassigned to one action.
