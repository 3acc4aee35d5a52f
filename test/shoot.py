#!/usr/bin/env python3
"""Plays a crew member who keeps a binder of printed pages through a shoot's nightly rewrites.

It runs the built program, $PROGRAM, and looks only at what's printed. It starts in an empty folder.
"""

import bisect
import os
import random
import re
import subprocess
from pathlib import Path

WORDS = "ben sen o bu ne çay İstanbul vapur akşam yağmur konak sır söyle gitme anne şimdi değil ışık".split()
NAMES = ["AYŞE", "ALİ", "GÜLSÜM HANIM", "ÇAĞRI"]
KINDS = {0: "action", 22: "name", 16: "direction", 10: "speech"}  # by how far they're indented
rng = random.Random(1453)


def sentence():
    return " ".join(rng.choices(WORDS, k=rng.choice([1, 1, 4, 9, 20, 150 if rng.random() < 0.1 else 6]))) + "."


def block():
    if rng.random() < 0.25:
        return [("action", sentence())]
    direction = [("direction", "(alçak sesle)")] * (rng.random() < 0.2)
    length = 20 if rng.random() < 0.03 else 1  # Only a speech of over half a page is locked with a break in it.
    return [("name", rng.choice(NAMES)), *direction, *(("speech", sentence()) for _ in range(length))]


def scene():
    return [block() for _ in range(rng.randint(1, 45))]


def write_draft(scenes):
    lines = []
    for number, blocks in scenes:
        if blocks is not None:
            lines.append(f"# {number} İÇ. KONAK")
            for paragraphs in blocks:
                lines += [("@" if kind == "name" else "") + text for kind, text in paragraphs] + [""]
    Path("draft").write_text("\n".join(lines), encoding="utf-8")


def expected_words(scenes):
    paragraphs = []
    for number, blocks in scenes:
        paragraphs.append(("action", f"{number} OMITTED" if blocks is None else f"{number} İÇ. KONAK"))
        paragraphs += [paragraph for each in blocks or [] for paragraph in each]
    return [(kind, word) for kind, text in paragraphs for word in text.split()]


def printed_pages(path):
    """Maps each page's number to its lines, without their stars. The first is its cue, or empty."""
    pages = {}
    for page in Path(path).read_bytes().decode().split("\f")[:-1]:
        header, *lines = page.splitlines()
        if Path(path).name == "sheets.txt":
            lines = [line[:61].rstrip(" ") if line[61:] == "*" else line for line in lines]
        label = header.split()[-1].rstrip(".")
        assert label not in pages and len(lines[1:]) <= 55 and all(len(line) <= 60 for line in lines), label
        pages[label] = [] if lines == ["", f"(PAGE {label} OMITTED)"] else lines
    return pages


def revisions(path):
    """Maps each page's number to the revision that's printed on it."""
    headers = (page.split("\n")[0].split() for page in Path(path).read_bytes().decode().split("\f")[:-1])
    return {header[-1].rstrip("."): int(header[1]) if header[0] == "Revision" else 0 for header in headers}


def position(label):
    number, letters = re.fullmatch(r"(\d+)(\D*)", label).groups()
    return int(number), letters.replace("a", "@")


def words_on(lines):
    return [(KINDS[len(line) - len(line.lstrip())], word) for line in lines for word in line.split()]


def flat(words):
    return "".join(f" {kind[0]}:{word}" for kind, word in words) + " "


def most_that_can_stay(binder, scenes):
    """Counts the most pages that the new text has in their old order, of those that it has just once."""
    pages = [flat(words_on(binder[label][1:])) for label in sorted(binder, key=position) if binder[label]]
    old, new = "".join(page[:-1] for page in pages) + " ", flat(expected_words(scenes))
    ends = []  # the earliest place where a run of each length can end
    for page in pages:
        if old.count(page) == new.count(page) == 1:
            length = bisect.bisect(ends, new.index(page))
            ends[length : length + 1] = [new.index(page)]
    return len(ends)


def run(*arguments):
    return subprocess.run([os.environ["PROGRAM"], *arguments], check=True, stdout=subprocess.PIPE).stdout.decode()


def starred_lines(path):
    """Maps each sheet's number to the positions of its starred lines."""
    sheets = (page.splitlines() for page in Path(path).read_bytes().decode().split("\f")[:-1])
    return {
        header.split()[-1].rstrip("."): {at for at, line in enumerate(lines) if line[61:] == "*"}
        for header, *lines in sheets
    }


def check_stars(held, folder, summary):
    """Swaps a folder's sheets into a copy of the held binder, and reads only the starred lines."""
    stars, sheets = starred_lines(f"{folder}/sheets.txt"), printed_pages(f"{folder}/sheets.txt")
    counts = re.findall(r"^(add|replace) page (\w+).*: (\d+) stars?$", summary, re.MULTILINE)
    assert counts == [("replace" if label in held else "add", label, str(len(stars[label]))) for label in stars]
    assert all(lines or stars[label] == {1} for label, lines in sheets.items()), "a blank sheet has no star"

    binder, stretches = held | sheets, [[]]
    for label in sorted(binder, key=position):
        for at, line in enumerate(binder[label][1:] or [""], start=1):
            if at in stars.get(label, ()):
                stretches.append([])
            else:
                stretches[-1] += words_on([line])

    text, done = flat(word for label in sorted(held, key=position) for word in words_on(held[label][1:])), 0
    for stretch in map(flat, stretches):
        assert (start := text.find(stretch, done)) >= 0, "the stars miss a change"
        done = start + len(stretch) - 1


def check_cues(pages):
    """Reads a binder from the front, and knows who is speaking at the top of each page."""
    name = None
    for label, lines in pages:
        kinds = [words_on([line])[0][0] if line else None for line in lines[1:]]
        if lines:
            assert lines[0] == (f"{name} (CONT'D)" if kinds[0] in ("speech", "direction") else ""), label
        for kind, line in zip(kinds, lines[1:]):
            if kind == "name":
                name = line


def catch_up(held, held_folder, folder):
    """Brings a binder up to the issue in `folder`, and returns the summary and the sheets."""
    pack = f"{held_folder}-to-{folder}"
    summary = run("catch-up", f"{held_folder}/script.lsp", f"{folder}/script.lsp", "--out", pack)
    assert os.listdir(pack) == ["sheets.txt"]
    assert held | printed_pages(f"{pack}/sheets.txt") == printed_pages(f"{folder}/script.txt")
    assert revisions(f"{held_folder}/script.txt") | revisions(f"{pack}/sheets.txt") == revisions(f"{folder}/script.txt")
    check_stars(held, pack, summary)
    return summary, Path(f"{pack}/sheets.txt").read_bytes()


def issue(binder, scenes, command, folder):
    """Runs a command, swaps its sheets into the binder, checks the binder, and returns the sheets."""
    write_draft(scenes)
    summary = run(*command, "draft", "--out", folder)
    sheets = printed_pages(f"{folder}/sheets.txt")
    assert all(binder.get(label) != lines for label, lines in sheets.items()), "a sheet changes nothing"
    assert not binder or all(label in binder or not label.isdigit() for label in sheets), "a new page has no letter"

    earlier = revisions(Path(command[1]).with_name("script.txt")) if binder else {}
    stamps = dict.fromkeys(sheets, max(earlier.values(), default=-1) + 1)
    assert revisions(f"{folder}/sheets.txt") == stamps, "a sheet has the wrong revision"
    assert revisions(f"{folder}/script.txt") == earlier | stamps

    if binder:
        check_stars(binder, folder, summary)
        tonight = summary, Path(f"{folder}/sheets.txt").read_bytes()
        assert catch_up(binder, Path(command[1]).parent, folder) == tonight
    else:
        assert not any(starred_lines(f"{folder}/sheets.txt").values()), "a first issue has stars"

    binder.update(sheets)
    in_order = sorted(binder.items(), key=lambda page: position(page[0]))
    assert in_order == list(printed_pages(f"{folder}/script.txt").items())
    assert [word for _, lines in in_order for word in words_on(lines[1:])] == expected_words(scenes)
    check_cues(in_order)
    for label, lines in in_order:
        assert [kind for kind, _ in words_on(lines[1:]) if kind != "direction"][-1:] != ["name"], label
    return sheets


def rewrite(scenes, night):
    at = rng.choice([at for at, (_, blocks) in enumerate(scenes) if blocks])
    number, blocks = scenes[at]
    choice, place = rng.random(), rng.randrange(len(blocks))
    if choice < 0.1 and number.endswith(f"/{night}"):
        del scenes[at]  # It was never issued, so it needs no notice.
    elif choice < 0.1:
        scenes[at] = number, None
    elif choice < 0.2 and number.isdigit() and not any(other.startswith(number + "/") for other, _ in scenes):
        scenes.insert(at + 1, (f"{number}/{night}", scene()))
    else:
        blocks[place : place + rng.randint(0, 3)] = [block() for _ in range(rng.randint(0, 8))]


def shoot(name, scene_count, nights, rewrites):
    scenes, binder = [(str(number + 1), scene()) for number in range(scene_count)], {}
    issue(binder, scenes, ["lock"], f"{name}0")
    for night in range(1, nights + 1):
        for _ in range(rewrites):
            rewrite(scenes, night)
        issue(binder, scenes, ["revise", f"{name}{night - 1}/script.lsp"], f"{name}{night}")

    # However worn the script is by now, a small correction takes one sheet.
    paragraphs = next(blocks for _, blocks in scenes[scene_count // 2 :] if blocks)[-1]
    paragraphs[-1] = paragraphs[-1][0], paragraphs[-1][1][:-1] + "!"
    assert len(issue(binder, scenes, ["revise", f"{name}{nights}/script.lsp"], f"{name}-last")) == 1
    assert [len(lines) for lines in starred_lines(f"{name}-last/sheets.txt").values()] == [1]

    for night in range(0, nights, 5):
        catch_up(printed_pages(f"{name}{night}/script.txt"), f"{name}{night}", f"{name}-last")


def rename(name, scene_count):
    """Renames a character, which changes nearly every page, and stars just the names and their cues."""
    scenes, binder = [(str(number + 1), scene()) for number in range(scene_count)], {}
    issue(binder, scenes, ["lock"], name)
    speeches = [each for _, blocks in scenes for each in blocks if each[0] == ("name", "ALİ")]
    for paragraphs in speeches:
        paragraphs[0] = "name", "VELİ"

    cue_count = sum(lines[0].strip() == "ALİ (CONT'D)" for lines in binder.values())
    sheets = issue(binder, scenes, ["revise", f"{name}/script.lsp"], f"{name}1")
    starred = [sheets[label][at].strip() for label, lines in starred_lines(f"{name}1/sheets.txt").items() for at in lines]
    assert cue_count > 0 and sorted(starred) == ["VELİ"] * len(speeches) + ["VELİ (CONT'D)"] * cue_count


def stray_word(name, scene_count):
    """Gives a one-word page's word to the last scene, on a night when each page between is renamed."""

    def script(speaker, first_ending, last_ending):
        scenes = []
        for number in range(1, scene_count + 1):
            lines = [("speech", f"Söz {number} {line}.") for line in range(51)]
            scenes.append((str(number), [[("name", speaker if number > 1 else "AYŞE"), *lines, ("speech", "Gel")]]))
        scenes[0][1][0][-1], scenes[-1][1][0][-1] = ("speech", first_ending), ("speech", last_ending)
        return scenes

    binder = {}
    issue(binder, script("ALİ", "Gel", "Git"), ["lock"], name)
    assert list(issue(binder, script("ALİ", "Gel artık.", "Git"), ["revise", f"{name}/script.lsp"], f"{name}1")) == ["1A"]
    sheets = issue(binder, script("VELİ", "Gel", "Git artık."), ["revise", f"{name}1/script.lsp"], f"{name}2")
    assert sheets.pop("1A") == []
    assert {label: lines[1] for label, lines in sheets.items()} == {
        str(number): f"{number} İÇ. KONAK" for number in range(2, scene_count + 1)
    }, "a scene has left its page"


def reorder(name, scene_count, drafts):
    """Moves one scene of a locked script by up to three places, in one draft after another."""
    scenes, locked = [(str(number + 1), scene()) for number in range(scene_count)], {}
    issue(locked, scenes, ["lock"], name)
    for count in range(drafts):
        moved, at = list(scenes), rng.randrange(scene_count)
        moved.insert(max(0, at + rng.choice([-3, -2, -1, 1, 2, 3])), moved.pop(at))
        sheets = issue(dict(locked), moved, ["revise", f"{name}/script.lsp"], f"{name}{count}")
        assert len(locked.keys() - sheets.keys()) >= most_that_can_stay(locked, moved), "a page could have stayed"


shoot("episode", scene_count=80, nights=25, rewrites=12)  # about 160 pages
shoot("season", scene_count=2000, nights=1, rewrites=1500)  # about 4,000 pages
reorder("moves", scene_count=12, drafts=40)
rename("renamed", scene_count=500)  # about 1,000 pages
stray_word("stray", scene_count=100)
