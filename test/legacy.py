#!/usr/bin/env python3
"""Tests the older Python tools on their own."""

import json
import sys
import unittest
import zlib
from pathlib import Path

PROJECT = Path(__file__).resolve().parent.parent
sys.dont_write_bytecode = True
sys.path.insert(0, str(PROJECT / "legacy"))

import pack_writer
from pack_format import BadPack


def example():
    return json.loads((PROJECT / "example/old-screens-en.json").read_text())


class Writer(unittest.TestCase):
    def test_writes_the_documented_bytes(self):
        choices = [{"key": "1", "label": "é", "action": "a"}]
        screens = {"home": {"title": "{n}", "choices": choices}}
        source = {"language": "en", "screen_bytes": 9, "values": {"n": 4}, "screens": screens}
        body = (
            b"MPK1\0\0\0\2en\0\x09\0\0\0\1"
            b"\0\0\0\1V\0\0\0\1n\0\4\0\0\0\1"
            b"\0\0\0\x011\0\0\0\1W\0\0\0\2\xc3\xa9A\0\0\0\1a"
        )
        self.assertEqual(pack_writer.write(source), body + zlib.crc32(body).to_bytes(4))

        source["screen_bytes"] = 8
        with self.assertRaisesRegex(BadPack, "screen home can take 9 bytes"):
            pack_writer.write(source)

    def test_refuses_a_wrong_choice(self):
        for change, message in [
            ({"screen": "loans"}, "no screen named loans"),
            ({"screen": "home"}, "no way in"),
            ({"key": "1"}, "uses a key twice"),
            ({"label": "{age}"}, "no value named age"),
        ]:
            source = example()
            source["screens"]["home"]["choices"][2].update(change)
            with self.assertRaisesRegex(BadPack, message):
                pack_writer.write(source)

    def test_refuses_a_screen_with_two_parents(self):
        source = example()
        source["screens"]["home"]["choices"].append({"key": "5", "label": "x", "screen": "bills"})
        with self.assertRaisesRegex(BadPack, "screen 1 has two ways in"):
            pack_writer.write(source)


unittest.main()
