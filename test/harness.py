"""What the scripts here share: running the built program, and trying a case for each seed.

It has no model of the program, since each script keeps its own. Importing it also lets a script
import the older tools from legacy/.
"""

import json
import os
import random
import subprocess
import sys
from pathlib import Path

PROJECT = Path(__file__).resolve().parent.parent
sys.path.insert(0, str(PROJECT / "legacy"))


def write_words(folder, language, words):
    (folder / f"{language}.json").write_text(json.dumps(words))


def run_program(folder, menu, out, previous=None):
    """Runs it on this menu file, in a folder that has the translations."""
    (folder / "menu.json").write_text(json.dumps(menu))
    command = [os.environ["PROGRAM"], "menu.json", ".", "--out", out]
    if previous:
        command += ["--previous", previous]
    return subprocess.run(command, cwd=folder, capture_output=True, text=True)


def try_seeds(try_case, seeds, **kind):
    """Lists what `try_case(rng, folder, **kind)` returns for each seed, in a new folder each."""
    results = []
    for seed in seeds:
        folder = Path(f"case{seed}")
        folder.mkdir()
        try:
            results.append(try_case(random.Random(seed), folder, **kind))
        except AssertionError as failure:
            failure.add_note(f"with seed {seed}")
            raise
    return results


def expect_each_seen(seen, outcomes):
    """Random cases show little of an outcome that they seldom reach."""
    print(dict(seen))
    rare = [outcome for outcome in outcomes if seen[outcome] < 5]
    assert not rare, f"too few cases had these outcomes: {rare}"
