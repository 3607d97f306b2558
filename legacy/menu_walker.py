"""The menu walker, which plays a pack as a customer's phone would.

menu_walker.py PACK [KEYS] [NAME=VALUE ...]   shows where keys such as 3*98*4 lead
menu_walker.py PACK --routes                  lists the keys to every action
"""

import sys

from pack_format import BadPack, Value, decode, paths


class BadValue(Exception):
    pass


class Walker:
    def __init__(self, data):
        self.pack = decode(data)
        self.jumps = [{key: jump for key, _, jump in s.choices} for s in self.pack.screens]

    def walk(self, keys):
        """Returns the screen's index or the action's name that keys lead to, or None for a wrong key.

        An action ends the menu, so it's returned even if there are keys left.
        """
        place = 0
        for key in keys:
            place = self.jumps[place].get(key)
            if not isinstance(place, int):
                break
        return place

    def routes(self):
        """Returns (keys, action) for every way to an action that visits no screen twice."""
        return [
            (keys + [key], jump)
            for index, keys in sorted(paths(self.pack).items())
            for key, jump in self.jumps[index].items()
            if isinstance(jump, str)
        ]

    def show(self, index, values):
        """Returns a screen's text. A value that isn't given is shown as x's, at its longest."""

        def filled(piece):
            if not isinstance(piece, Value):
                return piece
            text = values.get(piece.name, "x" * piece.max_bytes)
            if len(text.encode()) > piece.max_bytes:
                raise BadValue(f"{piece.name} is longer than {piece.max_bytes} bytes")
            return text

        return "".join(map(filled, self.pack.screens[index].pieces()))


def run(path, arguments):
    with open(path, "rb") as file:
        walker = Walker(file.read())
    if arguments == ["--routes"]:
        for keys, action in walker.routes():
            print("*".join(keys), action)
        return

    values = dict(word.split("=", 1) for word in arguments if "=" in word)
    keys = [key for word in arguments if "=" not in word for key in word.split("*")]
    match walker.walk(keys):
        case None:
            sys.exit("menu_walker: no such choice")
        case str(action):
            print("action:", action)
        case index:
            print(walker.show(index, values))


if __name__ == "__main__":
    if len(sys.argv) < 2:
        sys.exit(__doc__)
    try:
        run(sys.argv[1], sys.argv[2:])
    except (BadPack, BadValue, OSError) as problem:
        sys.exit(f"menu_walker: {problem}")
