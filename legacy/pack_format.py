"""The private format of a menu pack: screens, and the jumps between them.

Numbers are big-endian. A string is a u32 size and that many bytes of UTF-8, and a list is a u32
count and that many items.

    pack     = "MPK1", language: string, screen_bytes: u16, list of screen, CRC-32 of all that: u32
    screen   = title: template, list of choice
    choice   = key: string, label: template, jump
    template = list of ("W", words: string | "V", name: string, max_bytes: u16)
    jump     = "S", screen's index: u32 | "A", action: string

A customer starts at screen 0. The screens form a tree: each has one way in, and any other jump to
it comes from a screen below it, as Back does.
"""

import struct
import zlib
from typing import NamedTuple

MAGIC = b"MPK1"


class BadPack(Exception):
    pass


class Value(NamedTuple):
    """A place in a text that's filled in for each customer."""

    name: str
    max_bytes: int


class Choice(NamedTuple):
    key: str
    label: list[str | Value]
    jump: int | str  # A screen's index, or an action's name.


class Screen(NamedTuple):
    title: list[str | Value]
    choices: list[Choice]

    def pieces(self):
        """All that the phone shows, in order."""
        yield from self.title
        for choice in self.choices:
            yield f"\n{choice.key} "
            yield from choice.label

    def longest_size(self):
        return sum(
            piece.max_bytes if isinstance(piece, Value) else len(piece.encode())
            for piece in self.pieces()
        )


class Pack(NamedTuple):
    language: str
    screen_bytes: int
    screens: list[Screen]


def paths(pack):
    """Maps each screen's index to the keys that lead to it. Refuses a pack that isn't a tree."""
    if not pack.screens:
        raise BadPack("it has no screens")
    found = {0: []}
    waiting = [(0, {0})]
    while waiting:
        index, above = waiting.pop()
        choices = pack.screens[index].choices
        if len({choice.key for choice in choices}) != len(choices):
            raise BadPack(f"screen {index} uses a key twice")
        for key, _, jump in choices:
            if isinstance(jump, str) or jump in above:
                continue
            if jump >= len(pack.screens):
                raise BadPack(f"screen {index} jumps to a screen that isn't there")
            if jump in found:
                raise BadPack(f"screen {jump} has two ways in")
            found[jump] = found[index] + [key]
            waiting.append((jump, above | {jump}))
    return found


def encode(pack):
    def string(text):
        data = text.encode()
        return struct.pack(">I", len(data)) + data

    def listed(items, write):
        return struct.pack(">I", len(items)) + b"".join(map(write, items))

    def piece(item):
        if isinstance(item, Value):
            return b"V" + string(item.name) + struct.pack(">H", item.max_bytes)
        return b"W" + string(item)

    def jump(to):
        return b"A" + string(to) if isinstance(to, str) else b"S" + struct.pack(">I", to)

    def choice(item):
        return string(item.key) + listed(item.label, piece) + jump(item.jump)

    def screen(item):
        return listed(item.title, piece) + listed(item.choices, choice)

    body = MAGIC + string(pack.language) + struct.pack(">H", pack.screen_bytes)
    body += listed(pack.screens, screen)
    return body + struct.pack(">I", zlib.crc32(body))
