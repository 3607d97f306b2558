#!/usr/bin/env python3
"""Runs the built program on menus far larger than a bank's, and compares each with itself."""

import json
import os
import subprocess
import time
from pathlib import Path

LANGUAGES = ["aa", "bb"]


def actions(prefix, count):
    return [{"key": str(100 + at), "action": f"{prefix}_{at}"} for at in range(count)]


def nested(name, widths):
    if len(widths) == 1:
        return actions(name, widths[0])
    return [
        {"key": str(100 + at), "menu": f"{name}_{at}", "choices": nested(f"{name}_{at}", widths[1:])}
        for at in range(widths[0])
    ]


def names(choices):
    for choice in choices:
        yield choice.get("action") or choice["menu"]
        yield from names(choice.get("choices", []))


def run(case, choices, pins, routes):
    menu = {"screen_bytes": 160, "languages": LANGUAGES, "pins": pins, "choices": choices}
    Path("menu.json").write_text(json.dumps(menu))
    texts = {name: "A label of some size" for name in ["home", *names(choices)]}
    for language in LANGUAGES:
        words = {"more": "More", "back": "Back", "titles": texts, "labels": texts}
        Path(f"{language}.json").write_text(json.dumps(words))

    command = [os.environ["PROGRAM"], "menu.json", "."]
    subprocess.run(command + ["--out", f"{case}1"], check=True, capture_output=True)
    started = time.monotonic()
    report = subprocess.check_output(command + ["--previous", f"{case}1", "--out", f"{case}2"])
    print(f"{case}: {time.monotonic() - started:.1f} s")
    assert report.decode().count(f" {routes} of {routes} routes kept\n") == len(LANGUAGES), report


run("bushy", nested("m", [20, 30, 40]), {"100*100*98*103": "m_0_0_3"}, 24_000)
run("long", actions("a", 2_000), {"98*" * 600 + "2099": "a_1999"}, 2_000)
run("deep", nested("m", [1] * 30), {"*".join(["100"] * 30): "m" + "_0" * 30}, 1)
