"""The private format of a menu pack: screens, and the jumps between them.

Numbers are big-endian. A string is a u32 size and that many bytes of UTF-8, and a list is a u32
count and that many items.

    pack     = "MPK1", language: string, screen_bytes: u16, list of screen, CRC-32 of all that: u32
    screen   = title: template, list of choice
    choice   = key: string, label: template, jump
    template = list of ("W", words: string | "V", name: string, max_bytes: u16)
    jump     = "S", screen's index: u32 | "A", action: string

A customer starts at screen 0. The screens form a tree: each has one way in, and any other jump to
it comes from a screen below it, as Back does.
"""

import struct
import zlib
from typing import NamedTuple

MAGIC = b"MPK1"


class BadPack(Exception):
    pass


class Value(NamedTuple):
    """A place in a text that's filled in for each customer."""

    name: str
    max_bytes: int


class Choice(NamedTuple):
    key: str
    label: list[str | Value]
    jump: int | str  # A screen's index, or an action's name.


class Screen(NamedTuple):
    title: list[str | Value]
    choices: list[Choice]

    def pieces(self):
        """All that the phone shows, in order."""
        yield from self.title
        for choice in self.choices:
            yield f"\n{choice.key} "
            yield from choice.label

    def longest_size(self):
        return sum(
            piece.max_bytes if isinstance(piece, Value) else len(piece.encode())
            for piece in self.pieces()
        )


class Pack(NamedTuple):
    language: str
    screen_bytes: int
    screens: list[Screen]


def paths(pack):
    """Maps each screen's index to the keys that lead to it. Refuses a pack that isn't a tree."""
    if not pack.screens:
        raise BadPack("it has no screens")
    found = {0: []}
    waiting = [(0, {0})]
    while waiting:
        index, above = waiting.pop()
        choices = pack.screens[index].choices
        if len({choice.key for choice in choices}) != len(choices):
            raise BadPack(f"screen {index} uses a key twice")
        for key, _, jump in choices:
            if isinstance(jump, str) or jump in above:
                continue
            if jump >= len(pack.screens):
                raise BadPack(f"screen {index} jumps to a screen that isn't there")
            if jump in found:
                raise BadPack(f"screen {jump} has two ways in")
            found[jump] = found[index] + [key]
            waiting.append((jump, above | {jump}))
    return found


def encode(pack):
    def string(text):
        data = text.encode()
        return struct.pack(">I", len(data)) + data

    def listed(items, write):
        return struct.pack(">I", len(items)) + b"".join(map(write, items))

    def piece(item):
        if isinstance(item, Value):
            return b"V" + string(item.name) + struct.pack(">H", item.max_bytes)
        return b"W" + string(item)

    def jump(to):
        return b"A" + string(to) if isinstance(to, str) else b"S" + struct.pack(">I", to)

    def choice(item):
        return string(item.key) + listed(item.label, piece) + jump(item.jump)

    def screen(item):
        return listed(item.title, piece) + listed(item.choices, choice)

    body = MAGIC + string(pack.language) + struct.pack(">H", pack.screen_bytes)
    body += listed(pack.screens, screen)
    return body + struct.pack(">I", zlib.crc32(body))


class _Reader:
    def __init__(self, data):
        self.data = data
        self.at = 0

    def take(self, size):
        if size > len(self.data) - self.at:
            raise BadPack("it ends too soon")
        self.at += size
        return self.data[self.at - size : self.at]

    def number(self, size):
        return int.from_bytes(self.take(size), "big")

    def string(self):
        try:
            return self.take(self.number(4)).decode()
        except UnicodeDecodeError:
            raise BadPack("it has text that isn't UTF-8") from None

    def listed(self, read):
        return [read() for _ in range(self.number(4))]

    def piece(self):
        match self.take(1):
            case b"W":
                return self.string()
            case b"V":
                return Value(self.string(), self.number(2))
        raise BadPack("it has an unknown kind of text")

    def jump(self):
        match self.take(1):
            case b"S":
                return self.number(4)
            case b"A":
                return self.string()
        raise BadPack("it has an unknown kind of jump")

    def choice(self):
        return Choice(self.string(), self.listed(self.piece), self.jump())

    def screen(self):
        return Screen(self.listed(self.piece), self.listed(self.choice))


def decode(data):
    body, checksum = data[:-4], data[-4:]
    if not body.startswith(MAGIC):
        raise BadPack("it isn't a menu pack")
    if struct.pack(">I", zlib.crc32(body)) != checksum:
        raise BadPack("its checksum is wrong")

    reader = _Reader(body[len(MAGIC) :])
    pack = Pack(reader.string(), reader.number(2), reader.listed(reader.screen))
    if reader.at != len(reader.data):
        raise BadPack("it has bytes after its last screen")
    paths(pack)
    return pack
