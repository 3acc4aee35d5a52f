#!/usr/bin/env python3
"""Tests the old Python writer and reader by themselves."""

import sys
import unittest
import zlib
from pathlib import Path

sys.dont_write_bytecode = True
sys.path.insert(0, str(Path(__file__).resolve().parent.parent / "legacy"))

from paged_script import ACTION, DIRECTION, HEADING, NAME, SPEECH, FormatError, Line, Page, read, write


def sealed(records):
    body = b"%LSP1\n" + records
    return body + b"%%END %08x\n" % zlib.crc32(body)


class Writer(unittest.TestCase):
    def test_lines_wrap_by_letters_and_not_bytes(self):
        [page] = read(write([(NAME, "AYŞE"), (SPEECH, "ş" * 33 + " ı ğ")]))
        lines = [Line(NAME, "AYŞE"), Line(SPEECH, "ş" * 33 + " ı"), Line(SPEECH, " ğ", continues=True)]
        self.assertEqual(page, Page(1, lines=lines))

    def test_a_word_wider_than_its_column_is_split(self):
        [page] = read(write([(ACTION, "a" * 61 + " b")]))
        self.assertEqual([line.text for line in page.lines], ["a" * 60, "a b"])

    def test_a_page_holds_55_lines_with_the_empty_ones(self):
        self.assertEqual([len(page.lines) for page in read(write([(ACTION, "x")] * 29))], [28, 1])

    def test_a_name_and_a_heading_stay_with_what_follows(self):
        for ending in [(NAME, "ALİ"), (DIRECTION, "(yavaşça)"), (SPEECH, "Gel.")], [(HEADING, "2 DIŞ"), (ACTION, "y")]:
            pages = read(write([(ACTION, "x")] * 27 + ending))
            self.assertEqual([(line.kind, line.text) for line in pages[1].lines], ending)

    def test_directions_that_fill_a_page_are_refused(self):
        with self.assertRaises(ValueError):
            write([(NAME, "ALİ")] + [(DIRECTION, "(es)")] * 54 + [(SPEECH, "Gel.")])


class Reader(unittest.TestCase):
    def test_lettered_and_blank_pages(self):
        pages = read(sealed(b"=0A 2\n=1 0\nA|a\n=1aA 2\nA+ b\n=1A 1\n=1AA 3\n=1B 1\n=2 0\n=10 0\n"))
        self.assertEqual(" ".join(f"{page.number}{page.letters}" for page in pages), "0A 1 1aA 1A 1AA 1B 2 10")

    def test_any_damaged_byte_or_missing_end_is_refused(self):
        data = write([(HEADING, "1 İÇ. EV"), (ACTION, "Kapı açılır.")])
        for at in range(len(data)):
            for damaged in data[:at], data[:at] + bytes([data[at] ^ 1]) + data[at + 1 :]:
                with self.assertRaises(FormatError):
                    read(damaged)

    def test_each_rule_of_the_format(self):
        for records, message in [
            (b"", "no pages"),
            (b"=0 0\n", "out of order"),
            (b"=1 0\n=1 1\n", "out of order"),
            (b"=1A 0\n=1aA 1\n", "out of order"),
            (b"=1a 0\n", "expected a page"),
            (b"A|x\n", "expected a page"),
            (b"=1 0\nA|x \n", "expected a page"),
            (b"=1 0\nA|\x0cx\n", "expected a page"),
            (b"=1 0\nA|\xff\n", "UTF-8"),
            (b"=1 0\nA|x\nS+ y\n", "no paragraph to continue"),
            (b"=1 0\nS|" + b"x" * 36 + b"\n", "too wide"),
            (b"=1 0\n" + b"A|x\n" * 28 + b"A+ x\n", "too long"),
        ]:
            with self.subTest(records), self.assertRaisesRegex(FormatError, message):
                read(sealed(records))


if __name__ == "__main__":
    unittest.main()
