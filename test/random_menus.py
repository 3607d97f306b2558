#!/usr/bin/env python3
"""Runs the built program on random menus, and judges it with the older Python tools alone."""

import itertools
import json
import os
import random
import subprocess
import sys
from pathlib import Path

sys.dont_write_bytecode = True
sys.path.insert(0, str(Path(__file__).resolve().parent.parent / "legacy"))

import pack_format
from menu_walker import Walker

LANGUAGES = ["aa", "bb"]
LONGEST_VALUE = "1234567"


def random_case(rng):
    """Returns a menu file and its translations."""
    names = []

    def choices(depth):
        made = []
        for key in rng.sample(range(1, 13), rng.randint(1, 6)):
            name = f"n{len(names)}"
            names.append(name)
            if depth < 2 and rng.random() < 0.25:
                made.append({"key": str(key), "menu": name, "choices": choices(depth + 1)})
            else:
                made.append({"key": str(key), "action": name})
        return made

    def text():
        return "".join(rng.choices(["a", "é", "ሰ", "word", "{v}"], k=rng.randint(1, 5)))

    tree = choices(0)
    pins = {}
    for _ in range(rng.randint(0, 3)):
        keys, choice = [], {"choices": tree}
        while "choices" in choice:
            at, choice = rng.choice(list(enumerate(choice["choices"])))
            keys += ["98"] * rng.randint(at // 3, (at + 1) // 2) + [choice["key"]]
        pins["*".join(keys)] = choice["action"]

    menu = {
        "screen_bytes": rng.randint(45, 120),
        "languages": LANGUAGES,
        "values": {"v": len(LONGEST_VALUE)},
        "pins": pins,
        "choices": tree,
    }
    return menu, {
        language: {
            "more": text(),
            "back": text(),
            "titles": {name: text() for name in ["home", *names]},
            "labels": {name: text() for name in names},
        }
        for language in LANGUAGES
    }


def shown(words, name, choices, has_more, has_back):
    lines = [words["titles"][name]]
    lines += [f"{c['key']} {words['labels'][c.get('action') or c['menu']]}" for c in choices]
    lines += [f"98 {words['more']}"] * has_more + [f"0 {words['back']}"] * has_back
    return "\n".join(lines).replace("{v}", LONGEST_VALUE)


def is_possible(limit, words, name, choices, pins):
    """Tries every way to cut each menu into pages. `pins` has the keys that are left of each."""
    firsts = [(page := len(list(itertools.takewhile("98".__eq__, keys))), keys[page]) for keys in pins]

    def works(cuts):
        pages = [choices[start:end] for start, end in itertools.pairwise([0, *cuts, len(choices)])]
        places = {(number, c["key"]) for number, page in enumerate(pages) for c in page}
        return places.issuperset(firsts) and all(
            len(shown(words, name, page, number < len(cuts), number > 0 or name != "home").encode())
            <= limit
            for number, page in enumerate(pages)
        )

    def below(key):
        return [keys[page + 1 :] for keys, (page, first) in zip(pins, firsts) if first == key]

    gaps = range(1, len(choices))
    splits = (cuts for count in range(len(choices)) for cuts in itertools.combinations(gaps, count))
    return any(map(works, splits)) and all(
        is_possible(limit, words, c["menu"], c["choices"], below(c["key"]))
        for c in choices
        if "menu" in c
    )


def browse(walker, limit, words, name, choices, keys):
    """Pages through a menu as a customer would, and then through those below it."""
    while choices:
        index = walker.walk(keys)
        page = [c for c in choices if walker.walk(keys + [c["key"]]) is not None]
        assert page and page == choices[: len(page)]
        choices = choices[len(page) :]

        text = walker.show(index, {"v": LONGEST_VALUE})
        assert text == shown(words, name, page, bool(choices), bool(keys))
        assert len(text.encode()) <= limit
        assert walker.walk(keys + ["0"]) == (walker.walk(keys[:-1]) if keys else None)
        for choice in page:
            pressed = keys + [choice["key"]]
            if "menu" in choice:
                browse(walker, limit, words, choice["menu"], choice["choices"], pressed)
            else:
                assert walker.walk(pressed) == choice["action"]
        keys = keys + ["98"]


def is_accepted(seed):
    menu, translations = random_case(random.Random(seed))
    Path("menu.json").write_text(json.dumps(menu))
    for language, words in translations.items():
        Path(f"{language}.json").write_text(json.dumps(words))
    out = Path(f"out{seed}")
    command = [os.environ["PROGRAM"], "menu.json", ".", "--out", out]
    run = subprocess.run(command, capture_output=True, text=True)

    limit, tree = menu["screen_bytes"], menu["choices"]
    pins = [dialed.split("*") for dialed in menu["pins"]]
    if not all(is_possible(limit, words, "home", tree, pins) for words in translations.values()):
        assert run.returncode == 1 and not out.exists(), run
        return False

    assert run.returncode == 0, run
    for language, words in translations.items():
        data = (out / f"{language}.pack").read_bytes()
        walker = Walker(data)
        assert pack_format.encode(walker.pack) == data
        assert (walker.pack.language, walker.pack.screen_bytes) == (language, limit)
        browse(walker, limit, words, "home", tree, [])
        for keys, action in zip(pins, menu["pins"].values()):
            assert (keys, action) in walker.routes()
    return True


accepted = 0
for seed in range(200):
    try:
        accepted += is_accepted(seed)
    except AssertionError as failure:
        failure.add_note(f"with seed {seed}")
        raise

print(accepted, "of 200 accepted")
assert 50 <= accepted <= 150, "the cases should try both outcomes"
