#!/usr/bin/env python3
"""Has the built program replace random packs, and compares its layouts with a search of them all.

The search builds every layout of the whole tree, and presses each previous route's keys on it.
"""

import collections
import itertools
import json
import re
import sys

sys.dont_write_bytecode = True

from harness import expect_each_seen, run_program, try_seeds, write_words

import pack_writer
from menu_walker import Walker

LANGUAGES = ["aa", "bb"]
MENUS = ["home", "m", "n"]  # A name may be in several places, even the first one's.
ACTIONS = ["a", "b", "c"]


def random_tree(rng):
    """Returns the home menu's choices. There are at most four menus, to keep the search short."""
    spare = 3

    def choices():
        nonlocal spare
        made = []
        for key in rng.sample(["1", "2", "3", "4", "00", "10"], rng.randint(2, 4)):
            if spare and rng.random() < 0.35:
                spare -= 1
                made.append({"key": key, "menu": rng.choice(MENUS), "choices": choices()})
            else:
                made.append({"key": key, "action": rng.choice(ACTIONS)})
        return made

    return choices()


def random_pins(rng, tree):
    keys, choice = [], {"choices": tree}
    while "choices" in choice:
        at, choice = rng.choice(list(enumerate(choice["choices"])))
        keys += ["98"] * rng.randint(at // 2, (at + 1) // 2) + [choice["key"]]
    return {"*".join(keys): choice["action"]} if rng.random() < 0.3 else {}


def keys_in(choices):
    return {c["key"] for c in choices}.union(*(keys_in(c.get("choices", [])) for c in choices))


def random_main_menu_key(rng, tree):
    """It may be a key of the home menu too, but not of one below it."""
    below = keys_in([choice for menu in tree for choice in menu.get("choices", [])])
    return rng.choice(sorted(keys_in(tree) - below | {"9"}))


def old_pack(rng, language, tree, way_back):
    """Choices may be out of order, missing or on two pages, and More may be a new way back."""
    screens = {}

    def add(choices):
        pages = [[] for _ in range(rng.randint(1, 3))]
        for at, choice in enumerate(choices):
            pages[at * len(pages) // len(choices)].append(choice)
            if rng.random() < 0.3 and choice not in (page := rng.choice(pages)):
                page.append(choice)
        first = len(screens)
        screens.update({first + at: {"title": "x", "choices": []} for at in range(len(pages))})
        for index, page in enumerate(pages, first):
            jumps = {c["key"]: jump(c) for c in page if rng.random() < 0.95}
            if index < first + len(pages) - 1:
                jumps["98" if rng.random() < 0.95 else way_back] = {"screen": index + 1}
            screens[index]["choices"] = [{"key": key, "label": "x", **jumps[key]} for key in jumps]
        return first

    def jump(choice):
        if rng.random() < 0.05:
            choice = rng.choice([{"action": "gone"}, {"choices": [{"key": "1", "action": "a"}]}])
        if "action" in choice:
            return {"action": choice["action"]}
        return {"screen": add(choice["choices"])}

    add(tree)
    return pack_writer.write({"language": language, "screen_bytes": 999, "screens": screens})


def pages_of(keys, choices):
    """The Mores that a pin presses before each choice, by that choice's id."""
    found, page = {}, 0
    for key in keys:
        if key == "98":
            page += 1
        else:
            choice = next(choice for choice in choices if choice["key"] == key)
            found[id(choice)], page, choices = page, 0, choice.get("choices")
    return found


def splits(menu, words, name, choices):
    """Each split of one menu that fits and keeps the pins. The fullest early pages come first."""
    pinned = [pages_of(dialed.split("*"), menu["choices"]) for dialed in menu["pins"]]

    def is_allowed(number, page, is_last):
        lines = [words["titles"][name]]
        lines += [f"{c['key']} {words['labels'][c.get('action') or c['menu']]}" for c in page]
        lines += ["98 More"] * (not is_last)
        if number > 0 or choices is not menu["choices"]:
            lines.append("0 Back")
            if key := menu.get("main_menu_key"):
                lines.append(f"{key} Top")
                if any(choice["key"] == key for choice in page):
                    return False
        return len("\n".join(lines)) <= menu["screen_bytes"] and all(
            pin.get(id(choice), number) == number for pin in pinned for choice in page
        )

    found, gaps = [], range(1, len(choices))
    for cuts in itertools.chain(*(itertools.combinations(gaps, n) for n in range(len(choices)))):
        pages = [choices[start:end] for start, end in itertools.pairwise([0, *cuts, len(choices)])]
        if all(is_allowed(number, page, page is pages[-1]) for number, page in enumerate(pages)):
            found.append(pages)
    found.sort(key=lambda pages: list(map(len, pages)), reverse=True)
    return found[:1] if name in menu["resplit"] else found


def layouts(menu, words, name, choices, keys=()):
    """Yields each layout as its set of routes. A menu's split varies last, after those below it."""
    for pages in splits(menu, words, name, choices):
        parts = []
        for number, page in enumerate(pages):
            for choice in page:
                pressed = (*keys, *["98"] * number, choice["key"])
                if "menu" in choice:
                    parts.append(layouts(menu, words, choice["menu"], choice["choices"], pressed))
                else:
                    parts.append([{(pressed, choice["action"])}])
        yield from (set().union(*routes) for routes in itertools.product(*parts))


def routes(data):
    return {(tuple(keys), action) for keys, action in Walker(data).routes()}


def try_case(rng, folder, is_keyed=False):
    tree = random_tree(rng)
    menu = {
        "screen_bytes": rng.randint(32, 60),
        "languages": LANGUAGES,
        "pins": random_pins(rng, tree),
        "retired": [*ACTIONS, "gone"],
        "choices": tree,
    }
    names = [name for name in MENUS if name == "home" or f'"{name}"' in json.dumps(tree)]
    menu["resplit"] = [name for name in names if rng.random() < 0.2]
    if is_keyed:
        menu["main_menu_key"] = random_main_menu_key(rng, tree)
        menu["screen_bytes"] += 6

    (folder / "old").mkdir()
    expected = {}
    for language in LANGUAGES:
        texts = {name: name[0] * rng.randint(1, 9) for name in MENUS + ACTIONS}
        words = {"more": "More", "back": "Back", "main_menu": "Top"}
        words.update(titles=texts, labels=texts)
        write_words(folder, language, words)
        previous = old_pack(rng, language, tree, menu.get("main_menu_key", "0"))
        (folder / f"old/{language}.pack").write_bytes(previous)
        known, allowed = routes(previous), list(layouts(menu, words, "home", tree))
        counts = [len(layout & known) for layout in allowed]
        expected[language] = allowed[counts.index(max(counts))] if allowed else None
        if allowed:
            seen["steered" if max(counts) > counts[0] else "not steered"] += 1
            seen["tied"] += counts.count(max(counts)) > 1
            seen["steered beside resplit"] += max(counts) > counts[0] and bool(menu["resplit"])
            by_line = any(menu.get("main_menu_key") in keys[1:] for keys, _ in known)
            seen["steered beside a route by the main menu"] += max(counts) > counts[0] and by_line

    run = run_program(folder, menu, "new", previous="old")
    if wrong := re.findall(r"WRONG ACTION: (\S+) .*, and now reaches (\w+)", run.stdout):
        run = run_program(folder, {**menu, "reassigned": dict(wrong)}, "new", previous="old")
    if None in expected.values():
        is_by_line = any(menu.get("main_menu_key") in pin.split("*")[1:] for pin in menu["pins"])
        reason = "presses the main_menu_key" if is_by_line else "can't be split"
        assert run.returncode == 1 and reason in run.stderr, run
        seen["no room"] += 1
        return

    assert run.returncode == 0, run
    for language in LANGUAGES:
        written = routes((folder / f"new/{language}.pack").read_bytes())
        assert written == expected[language], f"{language}: {written ^ expected[language]}"


KINDS = ["steered", "not steered", "tied", "steered beside resplit", "no room"]
KINDS += ["steered beside a route by the main menu"]

PLAIN_SEEDS = range(250)
MAIN_MENU_KEY_SEEDS = range(250, 400)

seen = collections.Counter()
try_seeds(try_case, PLAIN_SEEDS)
try_seeds(try_case, MAIN_MENU_KEY_SEEDS, is_keyed=True)
expect_each_seen(seen, KINDS)
