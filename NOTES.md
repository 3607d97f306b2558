# Notes

## Rules that must always hold
1. No screen is cut off on my phone, however long my name or my balance is allowed to be.
2. The pinned keys that I know by heart do the same thing in every language.
3. I can get to every action, whatever my language.
4. Back takes me to the screen that I came from, which on a later page of a menu is the page before. The first screen has no Back, however I got there.
5. Wherever a screen shows the main menu line, its key takes me straight to the first screen, in every language.
6. No two choices of one menu have the same label, unless they have the same name.
7. No damaged text reaches my screen, and a translation that nothing uses stops nothing, unless its name is repeated.
8. The bank gets a pack for every language or for none, and its previous packs are never touched.
9. Every pack in the previous folder that the bank gives is compared, or is reported as dropped, or else no packs are written. No language, and none of its actions, goes unless the bank retires it by name.
10. The bank is told of every previous route that no longer does what it did, and of every key that used to go back and now does something else, unless that key's screen is gone.
11. No packs are written in which a previous route starts another action, unless the bank has accepted that by name. The same goes for a way back whose screen isn't gone, and for the keys of a help screen, which is one with no action on or below it.
12. No other layout that fits, and obeys the bank's pins and `resplit`, keeps more of the previous routes that don't press 0 or go by way of the main menu line.

## Other rules
### The menu file
- A key, including `main_menu_key`, is text of any digits but 0 and 98. So a number or null is refused, `01` and `1` are different keys, and `00` isn't Back.
- An action's name may be any text. A language's or a menu's is ASCII letters, digits, _ and -.
- An action may be in several places in the tree. Menus and actions with the same name share their words.
- A pin can't press Back or go by way of the main menu line, and has to reach its action with its last key. It may begin with `main_menu_key`, if that's also a choice of the home menu.
- No menu below the home menu may use `main_menu_key`. A home choice that has it is kept on the first screen, or the packs are refused if it can't be.
- `resplit` names a menu wherever it appears, and may name it twice. The keys in `reassigned` are digits joined by `*`. Both fields are checked even if there are no previous packs.
- A name that appears twice in `values`, `pins` or `reassigned`, or in a translation's `titles` or `labels`, is refused, whether it's used or not.

### Translations
- A title or a label that the tree uses is refused if it's missing, isn't text, is blank, or has half of an emoji, as `"Menu \ud83c"` does. Spaces, direction marks and other characters that don't show count as blank. One that isn't used may be any JSON.
- `more` and `back` always count as used, and so does `main_menu` if there's a `main_menu_key`, even if the pack has only one screen.
- Only a title may have a line break, which is LF, U+0085, U+2028 or U+2029. No text may have another control character, whether it's ASCII or from U+0080 to U+009F, or a brace that isn't part of a value.
- The labels of one menu are compared as they're written, before values are inserted, whichever of its screens they're on. More, Back and the main menu line aren't among a menu's choices, so their labels aren't compared with any other.
- In the name of a title or a label, half of an emoji is read as U+FFFD. So two names that differ only in that half count as one name, repeated.

### Splitting
- A menu is split only between choices, in their order, and each of its screens repeats the title. A title or a label is never shortened or split.
- A choice has the same key on whichever screen it lands, and that key works only on the screen that shows it. So a split can add or remove a More, but never makes a key mean another choice.
- A pin with More in it splits that menu in every language, even one where it would fit.
- Of the layouts that keep the most routes, the one with the fullest early screens is taken, and a menu is settled before those below it. So with no previous pack, or in a menu that `resplit` names, early screens are as full as the pins allow.
- Only routes steer the split. Ways back, help screens and `reassigned` don't, and a route that's lost costs the same whether or not it now starts another action.
- The main menu line takes room like any other, so a menu may split sooner.

### The previous folder
- A file there is a pack if it begins with `MPK1`, or if its name ends in `.pack`. Each has to be named for exactly the language inside it, so `fr.PACK` and `fr.pack.bak` are misnamed.
- A damaged or misnamed pack gives exit code 2, even if its language is retired or is in neither of the menu file's lists. So does any file that can't be read, a broken link, or a folder with no packs.
- A link counts as what it leads to. Other files are ignored, and so is a folder, a pipe, a socket or a device, unless its name ends in `.pack`.

### The report
- A previous route is kept if its keys reach the same action with the last of them, even if one of them now means Back or the main menu. Keys that aren't digits, such as an older pack's `#`, can't be kept, and are reported as changed.
- Ways back don't count as routes. The main menu line is a way back like any other, so if its key is changed or dropped, each screen that had it is listed.
- A screen of the previous pack is gone if its keys no longer lead to a screen. Which menu that screen now shows doesn't matter.
- A language's report has its changed routes, its changed ways back, its help screens and then its `new:` lines. The first three are each in the previous pack's order of screens and choices.

### Consent and retirement
- An entry of `reassigned` covers, in every language, each line whose keys are its own or begin with them, and now start its action. Keys match whole, so `1` covers `1*3` and not `10`. The entry's own keys needn't reach that action.
- An accepted route still doesn't count as kept. Neither a pin nor retiring an action is consent, and consent retires nothing.
- No consent is needed if a menu's key now starts that menu's only action. If `1*1` reached `send_money`, and now `1` does, the route is marked `changed`.
- A retired language may be any text, but can't also be in `languages`, and is ignored if it has no previous pack. Otherwise it gets only the line `sw: dropped, with all of its routes`, and each of its actions has to be in the menu tree or in `retired`. To rename a language, retire the old name and list the new one.

### A run
- No option may be given twice.
- A run stops at the first problem that it finds. Every other refusal comes before a wrong action, and prints no report.
- A wrong action is refused after the whole report has been printed, and before the `--out` folder is looked at. If that report can't be printed, the exit code is 3.
- The save can still fail after the report has been printed, so go by the exit code.
