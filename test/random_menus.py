#!/usr/bin/env python3
"""Runs the built program on random menus, and judges it with the older Python tools alone."""

import collections
import itertools
import sys

sys.dont_write_bytecode = True

from harness import expect_each_seen, run_program, try_seeds, write_words

import pack_format
from menu_walker import Walker

LANGUAGES = ["aa", "bb"]
LONGEST_VALUE = "1234567"


def random_case(rng, is_keyed):
    """Returns a menu file and its translations."""
    names = []

    def choices(depth):
        made = []
        for key in rng.sample(range(1, 13), rng.randint(1, 6)):
            name = f"n{len(names)}"
            names.append(name)
            if depth < 2 and rng.random() < 0.25:
                made.append({"key": str(key), "menu": name, "choices": choices(depth + 1)})
            else:
                made.append({"key": str(key), "action": name})
        return made

    def text():
        return "".join(rng.choices(["a", "é", "ሰ", "word", "{v}"], k=rng.randint(1, 5)))

    tree = choices(0)
    pins = {}
    for _ in range(rng.randint(0, 3)):
        keys, choice = [], {"choices": tree}
        while "choices" in choice:
            at, choice = rng.choice(list(enumerate(choice["choices"])))
            keys += ["98"] * rng.randint(at // 3, (at + 1) // 2) + [choice["key"]]
        pins["*".join(keys)] = choice["action"]

    menu = {
        "screen_bytes": rng.randint(45, 120),
        "languages": LANGUAGES,
        "values": {"v": len(LONGEST_VALUE)},
        "pins": pins,
        "choices": tree,
    }
    translations = {
        language: {
            "more": text(),
            "back": text(),
            "titles": {name: text() for name in ["home", *names]},
            "labels": {name: text() for name in names},
        }
        for language in LANGUAGES
    }
    for words in translations.values():
        words["main_menu"] = text()
    if is_keyed:
        menu["main_menu_key"] = rng.choice(["00", rng.choice(tree)["key"]])
        menu["screen_bytes"] += 20
    for words in translations.values():
        while pair := next(look_alikes(words, "home", tree), None):
            words["labels"][pair[1]] = text()
    return menu, translations


def look_alikes(words, name, choices):
    """Yields the names of each two choices of one menu that share a label, and that menu's."""
    names = [c.get("action") or c["menu"] for c in choices]
    for first, second in itertools.combinations(names, 2):
        if first != second and words["labels"][first] == words["labels"][second]:
            yield first, second, name
    for choice in choices:
        if "menu" in choice:
            yield from look_alikes(words, choice["menu"], choice["choices"])


def shown(menu, words, name, choices, has_more, has_back):
    lines = [words["titles"][name]]
    lines += [f"{c['key']} {words['labels'][c.get('action') or c['menu']]}" for c in choices]
    lines += [f"98 {words['more']}"] * has_more + [f"0 {words['back']}"] * has_back
    if has_back and "main_menu_key" in menu:
        lines.append(f"{menu['main_menu_key']} {words['main_menu']}")
    return "\n".join(lines).replace("{v}", LONGEST_VALUE)


def is_possible(menu, words, name, choices, pins):
    """Tries every way to cut each menu into pages. `pins` has the keys that are left of each."""
    firsts = [(page := len(list(itertools.takewhile("98".__eq__, keys))), keys[page]) for keys in pins]

    def is_allowed(page, has_more, has_back):
        if has_back and any(c["key"] == menu.get("main_menu_key") for c in page):
            return False
        text = shown(menu, words, name, page, has_more, has_back)
        return len(text.encode()) <= menu["screen_bytes"]

    def works(cuts):
        pages = [choices[start:end] for start, end in itertools.pairwise([0, *cuts, len(choices)])]
        places = {(number, c["key"]) for number, page in enumerate(pages) for c in page}
        return places.issuperset(firsts) and all(
            is_allowed(page, number < len(cuts), number > 0 or name != "home")
            for number, page in enumerate(pages)
        )

    def below(key):
        return [keys[page + 1 :] for keys, (page, first) in zip(pins, firsts) if first == key]

    gaps = range(1, len(choices))
    splits = (cuts for count in range(len(choices)) for cuts in itertools.combinations(gaps, count))
    return any(map(works, splits)) and all(
        is_possible(menu, words, c["menu"], c["choices"], below(c["key"]))
        for c in choices
        if "menu" in c
    )


def browse(walker, menu, words, name, choices, keys):
    """Pages through a menu as a customer would, and then through those below it."""
    while choices:
        index = walker.walk(keys)
        page = [c for c in choices if walker.walk(keys + [c["key"]]) is not None]
        assert page and page == choices[: len(page)]
        choices = choices[len(page) :]

        text = walker.show(index, {"v": LONGEST_VALUE})
        assert text == shown(menu, words, name, page, bool(choices), bool(keys))
        assert len(text.encode()) <= menu["screen_bytes"]
        assert walker.walk(keys + ["0"]) == (walker.walk(keys[:-1]) if keys else None)
        if keys and "main_menu_key" in menu:
            assert walker.walk(keys + [menu["main_menu_key"]]) == 0
        for choice in page:
            pressed = keys + [choice["key"]]
            if "menu" in choice:
                browse(walker, menu, words, choice["menu"], choice["choices"], pressed)
            else:
                assert walker.walk(pressed) == choice["action"]
        keys = keys + ["98"]


def copy_label(rng, words):
    """Gives one choice another's label. They may be in the same menu, or not."""
    source, target = rng.choices(list(words["labels"]), k=2)
    words["labels"][target] = words["labels"][source]


def try_case(rng, folder, is_keyed=False, has_copy=False):
    """Returns whether the packs were written."""
    menu, translations = random_case(rng, is_keyed)
    if has_copy:
        copy_label(rng, translations[rng.choice(LANGUAGES)])
    for language, words in translations.items():
        write_words(folder, language, words)
    run, out = run_program(folder, menu, "new"), folder / "new"

    limit, tree = menu["screen_bytes"], menu["choices"]
    pins = [dialed.split("*") for dialed in menu["pins"]]
    if not all(is_possible(menu, words, "home", tree, pins) for words in translations.values()):
        assert run.returncode == 1 and not out.exists(), run
        seen.update(phrase for phrase in REFUSALS if phrase in run.stderr)
        return False

    clashes = [
        f"menupacks: refused: {language}: {first} and {second} have the same label in menu {name}\n"
        for language, words in translations.items()
        for first, second, name in look_alikes(words, "home", tree)
    ]
    if clashes:
        assert (run.returncode, run.stdout) == (1, "") and not out.exists(), run
        assert run.stderr in clashes, run
        seen["same label"] += 1
        return False

    assert run.returncode == 0, run
    for language, words in translations.items():
        data = (out / f"{language}.pack").read_bytes()
        walker = Walker(data)
        assert pack_format.encode(walker.pack) == data
        assert (walker.pack.language, walker.pack.screen_bytes) == (language, limit)
        browse(walker, menu, words, "home", tree, [])
        for keys, action in zip(pins, menu["pins"].values()):
            assert (keys, action) in walker.routes()
    seen["shared key"] += any(c["key"] == menu.get("main_menu_key") for c in tree)
    labels = [list(words["labels"].values()) for words in translations.values()]
    seen["shared label"] += any(len(set(each)) < len(each) for each in labels)
    return True


def expect_both_outcomes(accepted):
    print(sum(accepted), "of", len(accepted), "accepted")
    assert 50 <= sum(accepted) <= 150, "the cases should try both outcomes"


REFUSALS = ["presses the main_menu_key", "which is the main_menu_key", "on the first screen"]

PLAIN_SEEDS = range(200)
MAIN_MENU_KEY_SEEDS = range(200, 400)
COPIED_LABEL_SEEDS = range(400, 600)

seen = collections.Counter()
expect_both_outcomes(try_seeds(try_case, PLAIN_SEEDS))
expect_both_outcomes(try_seeds(try_case, MAIN_MENU_KEY_SEEDS, is_keyed=True))
expect_both_outcomes(try_seeds(try_case, COPIED_LABEL_SEEDS, has_copy=True))
expect_each_seen(seen, [*REFUSALS, "shared key", "same label", "shared label"])
