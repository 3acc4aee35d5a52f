"""The production office's old writer and reader of paged shooting scripts (.lsp files).

The writer always numbers its pages from 1, so it can't revise a locked script. The reader defines
the format. A file is UTF-8, and each of its lines ends with LF:

    %LSP1
    =12A 3              a page: its number, its letters, and the revision that last issued it
    N|AYŞE              a line that starts a paragraph: the paragraph's kind, a bar and the text
    S|Nerede kaldın?
    S+ Saat kaç oldu?   a line that continues one, with the spaces at which it was wrapped
    %END 0a1b2c3d       the CRC-32 of all that comes before this line

Pages are in order of their numbers, and then of their letters, where `a` comes before `A`. The
letters never end in `a`, so there's always room for a page between two others.
"""

import re
import unicodedata
import zlib
from dataclasses import dataclass, field

HEADING, OMITTED, ACTION, NAME, DIRECTION, SPEECH = "HOANDS"
WIDTHS = {HEADING: 60, OMITTED: 60, ACTION: 60, NAME: 38, DIRECTION: 25, SPEECH: 35}
PAGE_HEIGHT = 55
ALPHABET = "aABCDEFGHIJKLMNOPQRSTUVWXYZ"

_NUMBER = "(0|[1-9][0-9]{0,8})"
_PAGE = re.compile(f"={_NUMBER}((?:[aA-Z]*[A-Z])?) {_NUMBER}")
_LINE = re.compile(r"([HOANDS])([|+])([^\x00-\x1f\x7f-\x9f]*[^\x00-\x20\x7f-\x9f])")


class FormatError(Exception):
    """The bytes aren't a paged script."""


@dataclass
class Line:
    kind: str
    text: str
    continues: bool = False


@dataclass
class Page:
    number: int
    letters: str = ""
    revision: int = 0
    lines: list[Line] = field(default_factory=list)

    def position(self):
        return self.number, [ALPHABET.index(letter) for letter in self.letters]


def _starts_block(line):
    """A block has an empty line above it, unless it's at the top of a page."""
    return not line.continues and line.kind not in (DIRECTION, SPEECH)


def _height(lines):
    return len(lines) + sum(_starts_block(line) for line in lines[1:])


def _wrap(kind, text):
    width, rows = WIDTHS[kind], []
    for word in re.findall(" *[^ ]{1,%d}" % width, text):
        if rows and len((rows[-1] + word).lstrip(" ")) <= width:
            rows[-1] += word
        else:
            rows.append(word)
    return [Line(kind, row, continues=index > 0) for index, row in enumerate(rows)]


def _strands_name(lines):
    kinds = [line.kind for line in lines if line.kind != DIRECTION]
    return kinds[-1:] == [NAME]


def _page_end(lines, start):
    ends = range(start + 1, min(start + PAGE_HEIGHT, len(lines)) + 1)
    allowed = [
        end for end in ends if _height(lines[start:end]) <= PAGE_HEIGHT and not _strands_name(lines[start:end])
    ]
    if not allowed:
        raise ValueError("a speaker's name and the start of the speech don't fit on one page")
    if allowed[-1] == len(lines):
        return len(lines)

    tidy = [
        end
        for end in allowed
        if _starts_block(lines[end]) and lines[end - 1].kind != HEADING and 2 * _height(lines[start:end]) >= PAGE_HEIGHT
    ]
    return (tidy or allowed)[-1]


def write(paragraphs):
    """Lays out (kind, text) pairs on pages 1, 2, 3 and so on, and returns the file's bytes."""
    lines = [line for kind, text in paragraphs for line in _wrap(kind, unicodedata.normalize("NFC", text.strip(" ")))]
    records, start, number = ["%LSP1"], 0, 1
    while start < len(lines):
        end = _page_end(lines, start)
        records.append(f"={number} 0")
        records += [line.kind + ("+" if line.continues else "|") + line.text for line in lines[start:end]]
        start, number = end, number + 1

    body = "".join(record + "\n" for record in records).encode()
    return body + _trailer(body)


def _trailer(body):
    return b"%%END %08x\n" % zlib.crc32(body)


def _records(data):
    """Returns the lines between the header and the trailer."""
    if not data.startswith(b"%LSP1\n"):
        raise FormatError("it isn't a paged script")
    body = data[: data.rfind(b"\n", 0, -1) + 1]
    if data[len(body) :] != _trailer(body):
        raise FormatError("its checksum is missing or wrong, so it has been cut short or edited")
    try:
        return body.decode().split("\n")[1:-1]
    except UnicodeDecodeError:
        raise FormatError("it isn't UTF-8") from None


def read(data):
    """Returns the pages in a file's bytes, or raises FormatError."""
    pages, last_kind = [], None
    for line_number, record in enumerate(_records(data), start=2):
        if match := _PAGE.fullmatch(record):
            page = Page(int(match[1]), match[2], int(match[3]))
            if page.position() <= (pages[-1] if pages else Page(0)).position():
                raise FormatError(f"line {line_number}: the page is out of order")
            pages.append(page)
        elif pages and (match := _LINE.fullmatch(record)):
            line = Line(match[1], match[3], continues=match[2] == "+")
            if line.continues and line.kind != last_kind:
                raise FormatError(f"line {line_number}: there's no paragraph to continue")
            if len(line.text.lstrip(" ")) > WIDTHS[line.kind]:
                raise FormatError(f"line {line_number}: the line is too wide")
            pages[-1].lines.append(line)
            last_kind = line.kind
        else:
            raise FormatError(f"line {line_number}: expected a page or a line of one")

    if not pages:
        raise FormatError("it has no pages")
    for page in pages:
        if _height(page.lines) > PAGE_HEIGHT:
            raise FormatError(f"page {page.number}{page.letters} is too long")
    return pages
