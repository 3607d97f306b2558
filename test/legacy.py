#!/usr/bin/env python3
"""Tests the older Python tools on their own."""

import json
import sys
import unittest
import zlib

sys.dont_write_bytecode = True

from harness import PROJECT

import pack_writer
from menu_walker import BadValue, Walker
from pack_format import BadPack


def example():
    return json.loads((PROJECT / "example/old-screens-en.json").read_text())


class Writer(unittest.TestCase):
    def test_writes_the_documented_bytes(self):
        choices = [{"key": "1", "label": "é", "action": "a"}]
        screens = {"home": {"title": "{n}", "choices": choices}}
        source = {"language": "en", "screen_bytes": 9, "values": {"n": 4}, "screens": screens}
        body = (
            b"MPK1\0\0\0\2en\0\x09\0\0\0\1"
            b"\0\0\0\1V\0\0\0\1n\0\4\0\0\0\1"
            b"\0\0\0\x011\0\0\0\1W\0\0\0\2\xc3\xa9A\0\0\0\1a"
        )
        self.assertEqual(pack_writer.write(source), body + zlib.crc32(body).to_bytes(4))

        source["screen_bytes"] = 8
        with self.assertRaisesRegex(BadPack, "screen home can take 9 bytes"):
            pack_writer.write(source)

    def test_refuses_a_wrong_choice(self):
        for change, message in [
            ({"screen": "loans"}, "no screen named loans"),
            ({"screen": "home"}, "no way in"),
            ({"key": "1"}, "uses a key twice"),
            ({"label": "{age}"}, "no value named age"),
        ]:
            source = example()
            source["screens"]["home"]["choices"][2].update(change)
            with self.assertRaisesRegex(BadPack, message):
                pack_writer.write(source)

    def test_refuses_a_screen_with_two_parents(self):
        source = example()
        source["screens"]["home"]["choices"].append({"key": "5", "label": "x", "screen": "bills"})
        with self.assertRaisesRegex(BadPack, "screen 1 has two ways in"):
            pack_writer.write(source)


class Walking(unittest.TestCase):
    data = pack_writer.write(example())
    walker = Walker(data)

    def test_follows_keys(self):
        for keys, place in [
            ("", 0),
            ("1", "balance"),
            ("1 7", "balance"),
            ("3 98", 2),
            ("3 98 4", "pay_television"),
            ("3 98 0 0", 0),
            ("3 4", None),
            ("0 1", None),
        ]:
            self.assertEqual(self.walker.walk(keys.split()), place)

    def test_lists_each_route_once(self):
        routes = ["*".join(keys) for keys, _ in self.walker.routes()]
        self.assertEqual(routes, "1 2 4 3*1 3*2 3*3 3*98*4 3*98*5".split())

    def test_fills_in_values_up_to_their_limit(self):
        self.assertEqual(
            self.walker.show(0, {"name": "é" * 10}),
            "Hello éééééééééé\n1 Balance\n2 Send money\n3 Pay bills\n4 Order cheques",
        )
        with self.assertRaises(BadValue):
            self.walker.show(0, {"name": "é" * 10 + "e"})

    def test_refuses_a_pack_that_is_cut_or_changed(self):
        for at in range(len(self.data)):
            changed = self.data[:at] + bytes([self.data[at] ^ 1]) + self.data[at + 1 :]
            for data in self.data[:at], changed:
                with self.assertRaises(BadPack):
                    Walker(data)

    def test_survives_damage_behind_a_right_checksum(self):
        for at in range(len(self.data) - 4):
            for byte in 0, 1, 2, 0xFF:
                body = self.data[:at] + bytes([byte]) + self.data[at + 1 : -4]
                try:
                    walker = Walker(body + zlib.crc32(body).to_bytes(4))
                except BadPack:
                    continue
                for keys, action in walker.routes():
                    self.assertEqual(walker.walk(keys), action)


unittest.main()
