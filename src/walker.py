"""The Python side of walker.stet."""

import menu_walker
import pack_format
from stet import BadPack, Ending, Route


def load(pack):
    try:
        return menu_walker.Walker(pack)
    except pack_format.BadPack as problem:
        raise BadPack(str(problem)) from None


def routes(pack):
    return [Route(keys, action) for keys, action in load(pack).routes()]


def ending(place):
    if place is None:
        return Ending.wrong_key
    return Ending.action(place) if isinstance(place, str) else Ending.screen


def walk(pack, sequences):
    walker = load(pack)
    return [ending(walker.walk(keys)) for keys in sequences]


def longest_screens(pack):
    walker = load(pack)
    return [walker.show(index, {}) for index in range(len(walker.pack.screens))]
