#!/usr/bin/env python3
"""Runs the built program on menus far larger than a bank's, and then on a change to each."""

import json
import os
import re
import string
import subprocess
import sys
import time
from pathlib import Path

sys.dont_write_bytecode = True
sys.path.insert(0, str(Path(__file__).resolve().parent.parent / "legacy"))

import pack_format
from menu_walker import Walker

LANGUAGES = ["aa", "bb"]


def actions(prefix, count):
    return [{"key": str(100 + at), "action": f"{prefix}_{at}"} for at in range(count)]


def nested(name, widths):
    if len(widths) == 1:
        return actions(name, widths[0])
    return [
        {"key": str(100 + at), "menu": f"{name}_{at}", "choices": nested(f"{name}_{at}", widths[1:])}
        for at in range(widths[0])
    ]


def positions(choices):
    """Yields each name, and its position in its menu."""
    for at, choice in enumerate(choices):
        yield choice.get("action") or choice["menu"], at
        yield from positions(choice.get("choices", []))


def long_label(at):
    return f"A label of some {at:04}"


def short_label(at):
    return string.ascii_letters[at]


def last_action(choices):
    return last_action(choices[-1]["choices"]) if "menu" in choices[-1] else choices[-1]


def build(choices, pins, *options, retired=(), reassigned=(), label=long_label, **fields):
    menu = {"screen_bytes": 160, "languages": LANGUAGES, "pins": pins, "choices": choices}
    menu.update(retired=retired, reassigned=dict(reassigned), **fields)
    Path("menu.json").write_text(json.dumps(menu))
    texts = {name: label(at) for name, at in [("home", 0), *positions(choices)]}
    for language in LANGUAGES:
        words = {"more": "More", "back": "Back", "main_menu": "Main menu"}
        words.update(titles=texts, labels=texts)
        Path(f"{language}.json").write_text(json.dumps(words))

    command = [os.environ["PROGRAM"], "menu.json", ".", *options]
    return subprocess.run(command, capture_output=True, text=True)


def expect_report(run, kept, routes, lines, exit_code=0):
    assert run.returncode == exit_code, run.stderr
    found = [re.sub(r" [\d,]+ screens,", "", line) for line in run.stdout.splitlines()]
    expected = [[f"{language}: {kept} of {routes} routes kept", *lines] for language in LANGUAGES]
    assert found == sum(expected, []), found[:5]


def send_backs_home(folder, into):
    """Copies the packs with each Back leading to the first screen. Returns the keys that changed."""
    Path(into).mkdir()
    for language in LANGUAGES:
        pack = pack_format.decode(Path(folder, f"{language}.pack").read_bytes())
        for screen in pack.screens[1:]:
            screen.choices[-1] = screen.choices[-1]._replace(jump=0)
        Path(into, f"{language}.pack").write_bytes(pack_format.encode(pack))
    paths = sorted(pack_format.paths(pack).items())
    return ["*".join([*keys, "0"]) for _, keys in paths if len(keys) > 1]


def run(case, choices, pins, routes, last_keys):
    """Compares the packs with themselves, changes each Back, and then replaces the last action."""
    assert build(choices, pins, "--out", case).returncode == 0
    started = time.monotonic()
    expect_report(build(choices, pins, "--previous", case, "--out", f"{case}2"), routes, routes, [])
    print(f"{case}: {time.monotonic() - started:.1f} s")

    lines = [
        f"  changed: {keys} went back to the first screen, and now stops at another menu"
        for keys in send_backs_home(case, f"{case}_homeward")
    ]
    options = ["--previous", f"{case}_homeward", "--out", f"{case}_homeward2"]
    expect_report(build(choices, pins, *options), routes, routes, lines)

    gone = last_action(choices)["action"]
    last_action(choices)["action"] = "other"
    pins = {keys: "other" if action == gone else action for keys, action in pins.items()}
    options = ["--previous", case, "--out", f"{case}3"]
    refused = build(choices, pins, *options)
    assert refused.returncode == 1 and refused.stderr.endswith(f"as retired: {gone}\n"), refused

    lines = [
        f"  WRONG ACTION: {last_keys} reached {gone}, and now reaches other; {gone} is gone",
        f"  new: {last_keys} reaches other",
    ]
    expect_report(build(choices, pins, *options, retired=[gone]), routes - 1, routes, lines, 1)
    assert not Path(f"{case}3").exists()

    lines[0] = lines[0].replace("WRONG ACTION", "accepted")
    accepted = build(choices, pins, *options, retired=[gone], reassigned={last_keys: "other"})
    expect_report(accepted, routes - 1, routes, lines)


# Five choices fit on a screen, beside More and Back.
bushy_keys = "98*" * 3 + "119*" + "98*" * 5 + "129*" + "98*" * 7 + "139"
run("bushy", nested("m", [20, 30, 40]), {"100*100*98*103": "m_0_0_3"}, 24_000, bushy_keys)

# Shorter labels would fit on far fewer screens, but every route is kept.
choices = nested("m", [20, 30, 40])
options = ["--previous", "bushy", "--out"]
expect_report(build(choices, {}, *options, "shorter", label=short_label), 24_000, 24_000, [])

# They also leave room for a main menu line. If it's dropped, each screen that had it is listed.
keyed = build(choices, {}, *options, "keyed", label=short_label, main_menu_key="00")
expect_report(keyed, 24_000, 24_000, [])
paths = sorted(pack_format.paths(pack_format.decode(Path("keyed/aa.pack").read_bytes())).items())
lines = [
    f"  changed: {'*'.join(keys)}*00 went back to the first screen, and now has a wrong key"
    for _, keys in paths[1:]
]
unkeyed = build(choices, {}, "--previous", "keyed", "--out", "unkeyed", label=short_label)
expect_report(unkeyed, 24_000, 24_000, lines)

# Renaming every action needs an entry for each route.
known = Walker(Path("bushy/aa.pack").read_bytes()).routes()
renamed = json.loads(json.dumps(choices).replace('"action": "', '"action": "new_'))
consent = {"*".join(keys): f"new_{action}" for keys, action in known}
retired = [action for _, action in known]
pins = {"100*100*98*103": "new_m_0_0_3"}
accepted = build(renamed, pins, *options, "renamed", retired=retired, reassigned=consent)
assert accepted.returncode == 0 and accepted.stdout.count("  accepted: ") == 48_000, accepted.stderr

long_keys = "98*" * 600 + "2099"
run("long", actions("a", 2_000), {long_keys: "a_1999"}, 2_000, long_keys)

deep_keys = "*".join(["100"] * 30)
run("deep", nested("m", [1] * 30), {deep_keys: "m" + "_0" * 30}, 1, deep_keys)

# Moving every choice of a large menu to the next key changes every route.
choices = actions("a", 2_000)
assert build(choices, {}, "--out", "unmoved").returncode == 0
moved = [{**choice, "action": f"a_{(at + 1) % 2_000}"} for at, choice in enumerate(choices)]
report = build(moved, {}, "--previous", "unmoved", "--out", "moved").stdout
marked = re.findall(r"WRONG ACTION: [\d*]+ reached a_(\d+), and now reaches a_(\d+);", report)
assert marked == [(str(at), str((at + 1) % 2_000)) for at in range(2_000)] * len(LANGUAGES)
