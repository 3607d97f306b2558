# Notes

## Open questions about the spec
- **What is the parent of a menu's second screen?** Here it's the screen whose More led to it, so Back always undoes the last key. The other reading would send Back to the menu above, and leave no way to turn back a page.
- **Which bytes count?** Here it's the UTF-8 of all that the phone shows, with one limit for all screens. A gateway that counts GSM-7 or UCS-2 would need another measure.
- **"Every action stays reachable": since when?** Both readings are kept. Each action of the menu tree is in each pack, and an action of the previous pack may only go if the menu file retires it by name.
- **Should a changed route that isn't pinned refuse the packs?** Here it's only reported, even if its keys now reach another action.
- **No older pack or Python code was given,** so the format and the keys for More (98) and Back (0) were chosen here.

## Rules that must always hold
1. No screen is cut off on my phone, however long my name or my balance is allowed to be.
2. The pinned keys that I know by heart do the same thing in every language.
3. I can get to every action, whatever my language.
4. Back takes me to the screen that I came from.
5. The bank gets a pack for every language or for none, and its previous packs are never touched.
6. The bank is told of every route that no longer does what it did in the previous pack.
