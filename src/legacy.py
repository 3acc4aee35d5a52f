"""Converts between the old module's values and those of legacy.stet."""

import paged_script
from stet import Kind, Label, NotAScript, Page, Piece, StoredScript

KINDS = {
    paged_script.HEADING: Kind.heading,
    paged_script.OMITTED: Kind.omitted,
    paged_script.ACTION: Kind.action,
    paged_script.NAME: Kind.speaker,
    paged_script.DIRECTION: Kind.direction,
    paged_script.SPEECH: Kind.speech,
}
CODES = {kind: code for code, kind in KINDS.items()}


def converted(page):
    number, letters = page.position()
    lines = [Piece(KINDS[line.kind], line.text, line.continues) for line in page.lines]
    return Page(Label(number, bytes(letters)), page.revision, lines)


def read(file):
    try:
        return StoredScript([converted(page) for page in paged_script.read(file)])
    except paged_script.FormatError as error:
        raise NotAScript(str(error)) from None


def write(paragraphs):
    return paged_script.write([(CODES[paragraph.kind], paragraph.text) for paragraph in paragraphs])
