#!/usr/bin/env python3
"""Runs the built program on menus far larger than a bank's, and then on a change to each."""

import copy
import json
import re
import string
import sys
import time
from pathlib import Path
from typing import NamedTuple

sys.dont_write_bytecode = True

from harness import run_program, write_words

import pack_format
from menu_walker import Walker

LANGUAGES = ["aa", "bb"]


class Case(NamedTuple):
    name: str  # Its first packs are in a folder of this name, and no check changes them.
    choices: list
    pins: dict
    routes: int
    last_keys: str  # The route to its last action.


def actions(prefix, count):
    return [{"key": str(100 + at), "action": f"{prefix}_{at}"} for at in range(count)]


def nested(name, widths):
    if len(widths) == 1:
        return actions(name, widths[0])
    return [
        {"key": str(100 + at), "menu": f"{name}_{at}", "choices": nested(f"{name}_{at}", widths[1:])}
        for at in range(widths[0])
    ]


def positions(choices):
    """Yields each name, and its position in its menu."""
    for at, choice in enumerate(choices):
        yield choice.get("action") or choice["menu"], at
        yield from positions(choice.get("choices", []))


def long_label(at):
    return f"A label of some {at:04}"


def short_label(at):
    return string.ascii_letters[at]


def last_action(choices):
    return last_action(choices[-1]["choices"]) if "menu" in choices[-1] else choices[-1]


def build(choices, pins, out, previous=None, retired=(), reassigned=(), label=long_label, **fields):
    menu = {"screen_bytes": 160, "languages": LANGUAGES, "pins": pins, "choices": choices}
    menu.update(retired=retired, reassigned=dict(reassigned), **fields)
    texts = {name: label(at) for name, at in [("home", 0), *positions(choices)]}
    for language in LANGUAGES:
        words = {"more": "More", "back": "Back", "main_menu": "Main menu"}
        write_words(Path(), language, {**words, "titles": texts, "labels": texts})
    return run_program(Path(), menu, out, previous)


def expect_report(run, kept, routes, lines, exit_code=0):
    assert run.returncode == exit_code, run.stderr
    found = [re.sub(r" [\d,]+ screens,", "", line) for line in run.stdout.splitlines()]
    expected = [[f"{language}: {kept} of {routes} routes kept", *lines] for language in LANGUAGES]
    assert found == sum(expected, []), found[:5]


def send_backs_home(folder, into):
    """Copies the packs with each Back leading to the first screen. Returns the keys that changed."""
    Path(into).mkdir()
    for language in LANGUAGES:
        pack = pack_format.decode(Path(folder, f"{language}.pack").read_bytes())
        for screen in pack.screens[1:]:
            screen.choices[-1] = screen.choices[-1]._replace(jump=0)
        Path(into, f"{language}.pack").write_bytes(pack_format.encode(pack))
    paths = sorted(pack_format.paths(pack).items())
    return ["*".join([*keys, "0"]) for _, keys in paths if len(keys) > 1]


def write_first_packs(case):
    assert build(case.choices, case.pins, case.name).returncode == 0


def check_nothing_changed(case):
    started = time.monotonic()
    run = build(case.choices, case.pins, f"{case.name}_same", case.name)
    expect_report(run, case.routes, case.routes, [])
    print(f"{case.name}: {time.monotonic() - started:.1f} s")


def check_every_back_changed(case):
    previous = f"{case.name}_homeward"
    lines = [
        f"  changed: {keys} went back to the first screen, and now stops at another menu"
        for keys in send_backs_home(case.name, previous)
    ]
    run = build(case.choices, case.pins, f"{case.name}_backs", previous)
    expect_report(run, case.routes, case.routes, lines)


def check_last_action_replaced(case):
    """It's refused until the old action is retired, and then until its keys are reassigned."""
    choices, out = copy.deepcopy(case.choices), f"{case.name}_replaced"
    gone = last_action(choices)["action"]
    last_action(choices)["action"] = "other"
    pins = {keys: "other" if action == gone else action for keys, action in case.pins.items()}
    refused = build(choices, pins, out, case.name)
    assert refused.returncode == 1 and refused.stderr.endswith(f"as retired: {gone}\n"), refused

    lines = [
        f"  WRONG ACTION: {case.last_keys} reached {gone}, and now reaches other; {gone} is gone",
        f"  new: {case.last_keys} reaches other",
    ]
    retired = build(choices, pins, out, case.name, retired=[gone])
    expect_report(retired, case.routes - 1, case.routes, lines, exit_code=1)
    assert not Path(out).exists()

    lines[0] = lines[0].replace("WRONG ACTION", "accepted")
    consent = {case.last_keys: "other"}
    accepted = build(choices, pins, out, case.name, retired=[gone], reassigned=consent)
    expect_report(accepted, case.routes - 1, case.routes, lines)


def check_every_label_shortened(case):
    """The menus would now fit on far fewer screens, but every route is kept."""
    run = build(case.choices, {}, f"{case.name}_shorter", case.name, label=short_label)
    expect_report(run, case.routes, case.routes, [])


def check_main_menu_key_added_and_dropped(case):
    """Short labels leave room for its line. If it's dropped, each screen that had it is listed."""
    keyed = f"{case.name}_keyed"
    added = build(case.choices, {}, keyed, case.name, label=short_label, main_menu_key="00")
    expect_report(added, case.routes, case.routes, [])

    pack = pack_format.decode(Path(keyed, "aa.pack").read_bytes())
    lines = [
        f"  changed: {'*'.join(keys)}*00 went back to the first screen, and now has a wrong key"
        for _, keys in sorted(pack_format.paths(pack).items())[1:]
    ]
    dropped = build(case.choices, {}, f"{case.name}_unkeyed", keyed, label=short_label)
    expect_report(dropped, case.routes, case.routes, lines)


def check_every_action_renamed(case):
    """That needs an entry of `reassigned` for each route."""
    known = Walker(Path(case.name, "aa.pack").read_bytes()).routes()
    choices = json.loads(json.dumps(case.choices).replace('"action": "', '"action": "new_'))
    pins = {keys: f"new_{action}" for keys, action in case.pins.items()}
    retired = [action for _, action in known]
    consent = {"*".join(keys): f"new_{action}" for keys, action in known}
    run = build(choices, pins, f"{case.name}_renamed", case.name, retired, consent)
    assert run.returncode == 0, run.stderr
    assert run.stdout.count("  accepted: ") == case.routes * len(LANGUAGES)


def check_every_choice_moved(count):
    """Moving every choice of a large menu to the next key changes every route."""
    choices = actions("a", count)
    assert build(choices, {}, "unmoved").returncode == 0
    moved = [{**choice, "action": f"a_{(at + 1) % count}"} for at, choice in enumerate(choices)]
    report = build(moved, {}, "moved", "unmoved").stdout
    marked = re.findall(r"WRONG ACTION: [\d*]+ reached a_(\d+), and now reaches a_(\d+);", report)
    assert marked == [(str(at), str((at + 1) % count)) for at in range(count)] * len(LANGUAGES)


# Five choices fit on a screen, beside More and Back.
BUSHY_KEYS = "98*" * 3 + "119*" + "98*" * 5 + "129*" + "98*" * 7 + "139"
LONG_KEYS = "98*" * 600 + "2099"
DEEP_KEYS = "*".join(["100"] * 30)

BUSHY = Case("bushy", nested("m", [20, 30, 40]), {"100*100*98*103": "m_0_0_3"}, 24_000, BUSHY_KEYS)
LONG = Case("long", actions("a", 2_000), {LONG_KEYS: "a_1999"}, 2_000, LONG_KEYS)
DEEP = Case("deep", nested("m", [1] * 30), {DEEP_KEYS: "m" + "_0" * 30}, 1, DEEP_KEYS)


def main():
    for case in BUSHY, LONG, DEEP:
        write_first_packs(case)
        check_nothing_changed(case)
        check_every_back_changed(case)
        check_last_action_replaced(case)

    check_every_label_shortened(BUSHY)
    check_main_menu_key_added_and_dropped(BUSHY)
    check_every_action_renamed(BUSHY)
    check_every_choice_moved(2_000)


main()
