"""The older pack writer: pack_writer.py SCREENS.json OUT.pack

It takes one language's screens, already split by hand, with every More and Back written out.
"""

import json
import re
import sys

from pack_format import BadPack, Choice, Pack, Screen, Value, encode, paths


def template(text, values):
    pieces = []
    for position, part in enumerate(re.split(r"\{(\w+)\}", text)):
        if position % 2 == 1:
            if part not in values:
                raise BadPack(f"there's no value named {part}")
            pieces.append(Value(part, values[part]))
        elif part:
            pieces.append(part)
    return pieces


def write(source):
    """Returns the bytes of the pack that a parsed screens file describes."""
    values = source.get("values", {})
    indexes = {name: index for index, name in enumerate(source["screens"])}

    def jump(choice):
        if "action" in choice:
            return choice["action"]
        if choice["screen"] not in indexes:
            raise BadPack(f"there's no screen named {choice['screen']}")
        return indexes[choice["screen"]]

    screens = []
    for name, given in source["screens"].items():
        choices = [Choice(c["key"], template(c["label"], values), jump(c)) for c in given["choices"]]
        screen = Screen(template(given["title"], values), choices)
        if screen.longest_size() > source["screen_bytes"]:
            raise BadPack(f"screen {name} can take {screen.longest_size()} bytes, so split it")
        screens.append(screen)

    pack = Pack(source["language"], source["screen_bytes"], screens)
    if len(paths(pack)) != len(screens):
        raise BadPack("a screen has no way in")
    return encode(pack)


def main(arguments):
    if len(arguments) != 2:
        sys.exit(__doc__)
    try:
        with open(arguments[0], encoding="utf-8") as file:
            data = write(json.load(file))
        with open(arguments[1], "wb") as file:
            file.write(data)
    except KeyError as missing:
        sys.exit(f"pack_writer: {missing} is missing")
    except (BadPack, OSError, ValueError) as problem:
        sys.exit(f"pack_writer: {problem}")


if __name__ == "__main__":
    main(sys.argv[1:])
