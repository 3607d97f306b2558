"""The Python side of walker.stet."""

import menu_walker
import pack_format
from stet import BadPack, Ending, Route, Survey, WayBack


def load(pack):
    try:
        return menu_walker.Walker(pack)
    except pack_format.BadPack as problem:
        raise BadPack(str(problem)) from None


def list_routes(walker):
    return [Route(keys, action) for keys, action in walker.routes()]


def list_ways_back(walker):
    # The screens form a tree, so a jump that leads no deeper leads to this screen or one above it.
    paths = pack_format.paths(walker.pack)
    return [
        WayBack(keys, key, len(paths[jump]))
        for index, keys in sorted(paths.items())
        for key, jump in walker.jumps[index].items()
        if isinstance(jump, int) and len(paths[jump]) <= len(keys)
    ]


def list_help_screens(walker):
    paths = pack_format.paths(walker.pack)
    with_actions = set()
    for index in sorted(paths, key=lambda index: len(paths[index]), reverse=True):
        # The deepest screens come first, so a jump back up never leads to one that's been added.
        if any(isinstance(to, str) or to in with_actions for to in walker.jumps[index].values()):
            with_actions.add(index)
    return [keys for index, keys in sorted(paths.items()) if index not in with_actions]


def routes(pack):
    return list_routes(load(pack))


def survey(pack):
    walker = load(pack)
    return Survey(
        walker.pack.language, list_routes(walker), list_ways_back(walker), list_help_screens(walker)
    )


def ending(place):
    if place is None:
        return Ending.wrong_key
    return Ending.action(place) if isinstance(place, str) else Ending.screen


def walk(pack, sequences):
    walker = load(pack)
    return [ending(walker.walk(keys)) for keys in sequences]


def longest_screens(pack):
    walker = load(pack)
    return [walker.show(index, {}) for index in range(len(walker.pack.screens))]
