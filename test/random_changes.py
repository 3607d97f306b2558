#!/usr/bin/env python3
"""Has the built program replace random packs of the older writer, and predicts its whole report.

The walker's own lists of routes and ways back are on trial here, so the model never calls it.
"""

import collections
import os
import re
import sys

sys.dont_write_bytecode = True

from harness import expect_each_seen, run_program, try_seeds, write_words

import pack_format
import pack_writer

# With so few keys and actions, a change often gives old keys a new meaning.
KEYS = ["1", "2", "3", "4", "11"]
ACTIONS = ["a", "b", "c", "d", "e", "f"]
LABELS = {"aa": "word", "bb": "a longer one"}  # So each language splits in its own way.
WRONG_ACTION = re.compile(r"WRONG ACTION: (\S+) .*, and now reaches (\w+)")


def random_target(rng, depth):
    if depth < 2 and rng.random() < 0.3:
        return {"menu": "m", "choices": random_choices(rng, depth + 1)}
    return {"action": rng.choice(ACTIONS)}


def random_choices(rng, depth):
    keys = rng.sample(KEYS, rng.randint(1, 5))
    return [{"key": key, **random_target(rng, depth)} for key in keys]


def edited(rng, choices, rate, depth=0):
    """Swaps keys, and drops, replaces or buries choices."""
    keys = [choice["key"] for choice in choices]
    if rng.random() < rate:
        rng.shuffle(keys)
    made = []
    for key, choice in zip(keys, choices):
        match rng.choice(["drop", "replace", "bury"]) if rng.random() < rate else "keep":
            case "drop" if made:
                pass
            case "replace":
                made.append({"key": key, **random_target(rng, depth)})
            case "bury":
                made.append({"key": key, "menu": "m", "choices": [choice]})
            case _ if "menu" in choice:
                below = edited(rng, choice["choices"], rate, depth + 1)
                made.append({**choice, "key": key, "choices": below})
            case _:
                made.append({**choice, "key": key})
    return made


def rekeyed(choices, key):
    """Frees a key for the main menu line, by moving each choice that has it to 7."""
    return [
        {
            **choice,
            "key": "7" if choice["key"] == key else choice["key"],
            **({"choices": rekeyed(choice["choices"], key)} if "menu" in choice else {}),
        }
        for choice in choices
    ]


def split_by_hand(rng, tree):
    """Returns screens as a key-to-jump dict each. A jump is a screen's index or an action's name.

    The older writer had no rule for the keys of More and Back, or for where Back leads.
    """
    more, back = rng.choice([("98", "0"), ("98", "0"), ("0", "98"), ("0", "#")])
    per_page = rng.randint(1, 5)
    screens = []

    def add(choices, above):
        index = len(screens)
        screens.append(jumps := {})
        for choice in choices[:per_page]:
            jumps[choice["key"]] = choice.get("action") or add(choice["choices"], above + [index])
        if choices[per_page:]:
            jumps[more] = add(choices[per_page:], above + [index])
        jumps[back] = rng.choice(above + [index])
        return index

    add(tree, [])
    order = [0, *rng.sample(range(1, len(screens)), len(screens) - 1)]
    return [
        {key: to if to in ACTIONS else order.index(to) for key, to in screens[index].items()}
        for index in order
    ]


def trails(screens, visited=(0,), keys=()):
    """Yields the screens on the way to each screen, ending with that one, and the keys to it."""
    yield visited, keys
    for key, to in screens[visited[-1]].items():
        if to not in ACTIONS and to not in visited:
            yield from trails(screens, (*visited, to), (*keys, key))


def add_help_screens(rng, screens):
    """Adds screens with no actions, some of them below others."""
    for _ in range(rng.choice([0, 1, 4])):
        parent = rng.choice([0, len(screens) - 1, rng.randrange(len(screens))])
        if free := [key for key in KEYS if key not in screens[parent]]:
            screens[parent][rng.choice(free)] = len(screens)
            screens.append({"0": parent})


def add_ways_back(rng, screens):
    """Adds choices such as "9 Main menu", with keys that a new pack may use for something else."""
    for visited, _ in list(trails(screens)):
        jumps = list(screens[visited[-1]].items())
        for key in [*KEYS, "00"]:
            if key not in screens[visited[-1]] and rng.random() < 0.3:
                jumps.insert(rng.randint(0, len(jumps)), (key, rng.choice(visited)))
        screens[visited[-1]] = dict(jumps)


def old_pack(language, screens):
    def choice(key, to):
        return {"key": key, "label": "x", "action" if to in ACTIONS else "screen": to}

    named = {
        index: {"title": "x", "choices": [choice(*jump) for jump in jumps.items()]}
        for index, jumps in enumerate(screens)
    }
    return pack_writer.write({"language": language, "screen_bytes": 99, "screens": named})


def routes(screens):
    """Tries every key on every screen, without visiting one twice. Earlier screens come first."""

    def search(visited, keys):
        for key, to in screens[visited[-1]].items():
            if to in ACTIONS:
                yield visited[-1], keys + [key], to
            elif to not in visited:
                yield from search(visited + [to], keys + [key])

    return [found[1:] for found in sorted(search([0], []), key=lambda found: found[0])]


def change(screens, keys, action):
    """How the report should word what these keys do now, or None if it's what they did."""
    place = 0
    for pressed, key in enumerate(keys, 1):
        place = screens[place].get(key)
        if place is None:
            return "changed", "has a wrong key"
        if place == action:
            return ("changed", "reaches it before the last key") if pressed < len(keys) else None
        if place in ACTIONS:
            return "WRONG ACTION", f"reaches {place}"
    return "changed", "stops at a menu"


def screen_after(screens, keys):
    """The screen that's shown after all of these keys, or None if there isn't one."""
    place = 0
    for key in keys:
        place = screens[place].get(key)
        if not isinstance(place, int):
            return None
    return place


def changed_ways_back(old, new):
    keys_to = {visited[-1]: keys for visited, keys in trails(old)}
    for visited, keys in sorted(trails(old), key=lambda trail: trail[0][-1]):
        if (here := screen_after(new, keys)) is None:
            continue
        for key, to in old[visited[-1]].items():
            if to not in visited or (place := new[here].get(key)) == screen_after(new, keys_to[to]):
                continue
            kind, now = "changed", "has a wrong key" if place is None else "stops at another menu"
            if place in ACTIONS:
                kind, now = "WRONG ACTION", f"reaches {place}"
            destination = "*".join(keys_to[to]) or "the first screen"
            yield f"{kind}: {'*'.join([*keys, key])} went back to {destination}, and now {now}"


def taken_help_screens(old, new):
    before = routes(old)
    for _, keys in sorted(trails(old), key=lambda trail: trail[0][-1]):
        if not any(tuple(route[: len(keys)]) == keys for route, _ in before):
            kind, now = change(new, keys, "no action")
            if kind == "WRONG ACTION":
                yield f"{kind}: {'*'.join(keys)} opened a screen, and now {now}"


def check_no_surprises(old, new, report):
    """Presses every sequence of keys on both packs at once, however often it goes back.

    It has to start the same action on both, unless the report warns of one of its keys, or it
    opens a screen that's gone. If such a screen's keys now start an action, the report has to warn
    of them, or of keys that begin with them.
    """
    warned = set(re.findall(r"^  (?:changed|WRONG ACTION): (\S+) ", report, re.MULTILINE))
    keys_to = {visited[-1]: keys for visited, keys in trails(old)}
    visited, waiting = set(), [(0, 0, [])]
    while waiting:
        was, now, pressed = waiting.pop()
        visited.add((was, now))
        for key, to in old[was].items():
            keys, place = (*keys_to[was], key), new[now].get(key)
            if "*".join(keys) in warned:
                continue
            if to in ACTIONS or not isinstance(place, int):
                dialed = "*".join([*pressed, key])
                assert place == to or keys == keys_to.get(to), f"{dialed} changed, with no warning"
                if place != to and place in ACTIONS:
                    start = "*".join([*keys, ""])
                    assert any(f"{line}*".startswith(start) for line in warned), dialed
            elif (to, place) not in visited:
                waiting.append((to, place, [*pressed, key]))


def expected_report(language, old, new):
    heading = f"{language}: {len(new)} screen{'s' * (len(new) != 1)}"
    if old is None:
        return f"{heading}, no previous pack\n"

    before, after, lines = routes(old), routes(new), []
    for keys, action in before:
        if found := change(new, keys, action):
            kind, now = found
            at = next((f"at {'*'.join(way)}" for way, to in after if to == action), "gone")
            dialed = "*".join(keys)
            lines.append(f"{kind}: {dialed} reached {action}, and now {now}; {action} is {at}")
        elif "0" in keys:
            seen["kept by way of Back"] += 1
    heading += f", {len(before) - len(lines)} of {len(before)} routes kept\n"

    lines += changed_ways_back(old, new)
    lines += taken_help_screens(old, new)
    known = {action for _, action in before}
    lines += [f"new: {'*'.join(keys)} reaches {to}" for keys, to in after if to not in known]
    return heading + "".join(f"  {line}\n" for line in lines)


def actions(choices):
    return set().union(*(actions(c["choices"]) if "menu" in c else {c["action"]} for c in choices))


def expected_refusal(menu, previous):
    kept = actions(menu["choices"]) | set(menu["retired"])
    for language, screens in sorted(previous.items()):
        if language not in menu["languages"] + menu["retired_languages"]:
            lists = "languages or retired_languages"
            return f"{language}: this language has a previous pack, but isn't in {lists}"
        if names := ", ".join(dict.fromkeys(to for _, to in routes(screens) if to not in kept)):
            return f"{language}: these actions are gone, and aren't listed as retired: {names}"
    return None


def random_consent(rng, report):
    """Returns entries for some or all of the wrong actions, a few of them cut short or mistaken."""
    entries, share = {"7*98*0": "a"}, rng.choice([0.7, 1, 1])
    for dialed, action in WRONG_ACTION.findall(report):
        keys = dialed.split("*")
        if rng.random() < share:
            keys = keys[: rng.randint(1, len(keys))] if rng.random() < 0.3 else keys
            entries.setdefault("*".join(keys), action)
        else:
            mistakes = [(dialed, "other"), (dialed + "1", action), ("1", action)]
            entries.setdefault(*rng.choice(mistakes))
    return entries


def with_consent(report, entries):
    def marked(line):
        dialed, action = line.groups()
        named = [keys for keys in entries if f"{dialed}*".startswith(f"{keys}*")]
        is_accepted = any(entries[keys] == action for keys in named)
        return line[0].replace("WRONG ACTION", "accepted") if is_accepted else line[0]

    return WRONG_ACTION.sub(marked, report)


def check_outcome(run, report, out):
    """The whole report is printed, and there are packs only if it has no wrong action."""
    assert run.stdout == report, f"got:\n{run.stdout}expected:\n{report}"
    if "WRONG ACTION" in report:
        assert run.returncode == 1 and "reassigned" in run.stderr and not out.exists(), run
    else:
        assert (run.returncode, run.stderr) == (0, ""), run
        assert sorted(os.listdir(out)) == [f"{language}.pack" for language in LABELS]


def try_case(rng, folder, is_keyed=False):
    """Returns all that the program printed."""
    old_tree = random_choices(rng, 0)
    tree = edited(rng, old_tree, rng.choice([0, 0.1, 0.3]))
    retired = rng.sample(ACTIONS, rng.choice([0, 3, 6]))
    menu = {"screen_bytes": 60, "languages": list(LABELS), "retired": retired, "choices": tree}
    if is_keyed:  # The older packs may have used this key for anything.
        key = rng.choice([*KEYS, "00"])
        menu.update(main_menu_key=key, choices=rekeyed(tree, key), screen_bytes=70)
    (folder / "old").mkdir()
    for language, label in LABELS.items():
        texts = {name: name[0] + label[1:] for name in ["home", "m", *ACTIONS]}
        words = {"more": "More", "back": "Back", "main_menu": "Top"}
        words.update(titles=texts, labels=texts)
        write_words(folder, language, words)

    previous = {name: split_by_hand(rng, old_tree) for name in rng.sample([*LABELS, "cc"], 2)}
    if "cc" in previous and rng.random() < 0.4:  # It may have actions that no other pack has.
        previous["cc"] = split_by_hand(rng, random_choices(rng, 0))
    menu["retired_languages"] = ["dd", "cc"] if rng.random() < 0.85 else ["dd"]
    for language, screens in previous.items():
        add_help_screens(rng, screens)
        add_ways_back(rng, screens)
        (folder / f"old/{language}.pack").write_bytes(old_pack(language, screens))

    run = run_program(folder, menu, "new", previous="old")
    for language, screens in previous.items():
        assert (folder / f"old/{language}.pack").read_bytes() == old_pack(language, screens)

    if message := expected_refusal(menu, previous):
        assert run.stderr == f"menupacks: refused: {message}\n", run
        assert (run.returncode, run.stdout) == (1, "") and not (folder / "new").exists(), run
        return run.stderr

    # If the packs were refused, they can be seen by accepting all that the report warned of.
    out, everything = folder / "new", dict(WRONG_ACTION.findall(run.stdout))
    if everything:
        accepted = run_program(folder, {**menu, "reassigned": everything}, "all", previous="old")
        out = folder / "all"

    expected = ""
    for language in LABELS:
        written = pack_format.decode((out / f"{language}.pack").read_bytes())
        new = [{key: jump for key, _, jump in screen.choices} for screen in written.screens]
        expected += expected_report(language, previous.get(language), new)
        if language in previous:
            part = re.search(rf"^{language}: .*\n(  .*\n)*", run.stdout, re.MULTILINE)[0]
            check_no_surprises(previous[language], new, part)
    expected += "cc: dropped, with all of its routes\n" * ("cc" in previous)
    check_outcome(run, expected, folder / "new")
    if not everything:
        return run.stdout

    check_outcome(accepted, expected.replace("WRONG ACTION", "accepted"), out)
    entries = random_consent(rng, expected)
    partly = run_program(folder, {**menu, "reassigned": entries}, "some", previous="old")
    check_outcome(partly, with_consent(expected, entries), folder / "some")
    seen[f"exit {partly.returncode} with some consent"] += 1
    return run.stdout


PHRASES = ["WRONG ACTION", "wrong key", "last key", "at a menu", "is gone", "new:", "refused"]
PHRASES += ["another menu", "back to 1", "screen, and now reaches", "screen, and now has a wrong"]
PHRASES += ["cc: dropped", "cc: this language", "cc: these actions", "opened a screen"]
PHRASES += ["exit 0 with some consent", "exit 1 with some consent"]

PLAIN_SEEDS = range(250)
MAIN_MENU_KEY_SEEDS = range(250, 350)
KEPT_BY_BACK_SEEDS = [432]  # A rare case, in which old keys still work by way of Back.

seen = collections.Counter()
outputs = try_seeds(try_case, PLAIN_SEEDS)
outputs += try_seeds(try_case, MAIN_MENU_KEY_SEEDS, is_keyed=True)
outputs += try_seeds(try_case, KEPT_BY_BACK_SEEDS)

seen.update(phrase for printed in outputs for phrase in PHRASES if phrase in printed)
expect_each_seen(seen, PHRASES)
assert seen["kept by way of Back"], "a case should have old keys that still work by way of Back"
