# Reviews
None of the bugs below is open. Four were fixed. The owner kept the star for removed text and the lettered
page for overflow as they were, and NOTES.md has both as rules.

## 2027-01-09, at ba99e3a
A second look, where the review below didn't go. Its four bugs are still open, and aren't repeated here.
Tried on the built program:
- 600 generated shoots of 20 nights, with edits of single words, down to scripts that were mostly lettered
  and blank pages. A third had just a few words, some wider than their column. For the rest, a model looked
  at where overflow, headings and each page's own text went. No draft or catch-up was refused.
- 1,500 scripts from the old writer, with titles, repeated and missing scene numbers, and notices in other
  words. Each was revised for four nights and caught up. None was refused, and the last draft given again
  issued nothing.
- Renaming every speaker, or changing every paragraph, while a fifth of the scenes were cut or added. For
  11,000 pages that took up to 12 s and 630 MB.
- Runs that were killed while saving, and tried again. None left half an issue in its folder. Odd file
  names, drafts in other encodings, and stray Python modules and settings did no harm either.

No text was lost. The inputs use `speech` and `nights`, from the review below.

### Bugs
**1. One word that turns up in another scene can blank and renumber nearly the whole script.**

```sh
one() { echo '# 1 EV'; speech AYŞE Satır 49; echo "$1"; }
rest() { for n in $(seq 2 100); do echo "# $n YOL"; speech "$1" "Söz $n" 50; done; echo "$2"; }
{ one Gel; rest ALİ Git.; } > d0
{ one 'Gel artık.'; rest ALİ Git.; } > d1  # Page 1A is the one word "artık."
{ one Gel; rest VELİ 'Git artık.'; } > d2  # AYŞE loses it, ALİ is renamed, and page 100 gains the word.
nights 2
```
- Right: 100 sheets. Page 1A goes out blank, and pages 2 to 100 each keep their scene, with the name starred.
  That's what happens if the last line is "Git hadi." No scene has moved, and by NOTES.md text stays on its
  page where it fits. SPEC.md's purpose is that the crew's page numbers stay valid.
- Got: 199 sheets, with exit code 0. Pages 2 to 100 go out blank. Their scenes are on new pages 1aA to
  1aZZZU, with every line starred. Page 1A has the last word of scene 100, and goes out too, for its new cue.
  So this keeps no page that the right answer reissues.
- It takes a short page whose words come up again, and a change on each page between, as a rename makes. In
  53 generated scripts of 28 to 47 pages, such a night blanked 16 to 34 pages each time. With another word in
  the later scene, it blanked one.

**2. Overflow gets a lettered page, though the next page goes out with room for it.** This one is slight.

```sh
{ echo '# 1 EV'; speech AYŞE Satır 52; speech ALİ Söz 30; speech CAN Laf 20; } > d0
{ echo '# 1 EV'; speech AYŞE Dize 53; speech ALİ Söz 30; speech CAN Cevap 23; } > d1
nights 1
```
- Right: sheets 1, 2 and 2A, with "Dize 53." at the top of page 2. By NOTES.md, overflow goes on the next
  page if that has changed too and has room.
- Got: a fourth sheet, 1A, with just that line. Page 2 goes out with 24 of its 55 lines unused.

### For the owner to decide
Each of these was seen. README.md or NOTES.md allows it, or doesn't rule it out.
- **Is one short page worth any number of renumbered ones?** Bug 1 also happens where the short page does
  stay, and then SPEC.md's rule on unchanged pages asks for it. Page 1A is just AYŞE's "Evet.", and ALİ says
  "Evet." on page 6. Swapping the two names throughout leaves 1A as the end of scene 6, blanks pages 2 to 6,
  and puts their scenes on 1aA to 1aE with every line starred.
- **A heading can be split over two pages.** If a page ends with "2 DIŞ. İSKELE", and the next draft makes
  that "2 DIŞ. İSKELE - GECE", the page stays with the old heading, however much room it has. Page 1A opens
  with "- GECE".
- **A direction with a full stop after it counts as speech.** So "AYŞE" and "(gülerek)." can end a page, with
  her first spoken word on the next. SPEC.md never strands a name.
- **An old writer's notice for several scenes outlasts their return.** With "12-14 OMITTED", bringing back
  scene 13 prints it right under that notice, which stays.
- **Joining two scenes puts the notice pages away from where the scene began.** Removing the heading of a
  scene that runs from page 1 to page 4 also reissues page 4, just to add "2 OMITTED" after the scene's text,
  all of which is still there. The summary says that scene 2 is cut.

## 2027-01-09, at 3740c1e
Tried on the built program:
- 1,100 generated shoots of 8 nights, with cuts, returns, moves, flashbacks, renames, and long speeches
  that were split and joined. A separate model read the printed binder, its cues and the catch-ups, and
  counted the pages that could stay. No draft was refused, and no cue or binder was wrong.
- 3,000 pages reversed, shuffled, doubled, renumbered, cut and wholly rewritten. Each took under 2 s.
- Odd spaces, line endings and scene numbers, and scripts from the old writer.
- A script cut short or piped in, an `--out` that exists or is a link, and four runs into one folder.

No text was lost. The inputs below use these:

```sh
speech() { echo "@$1"; seq -f "$2 %g." "$3"; }
nights() {  # locks d0, and revises it with d1, d2 and so on
  rm -rf o[0-9]; script-pages lock d0 --out o0
  for n in $(seq "$1"); do script-pages revise o$((n - 1))/script.lsp d$n --out o$n; done
}
```

### Bugs
**1. Moving a scene and editing it on one night reissues and renumbers an unchanged page that has a notice.**

```sh
one() { echo '# 1 EV'; speech AYŞE Satır 46; }
three() { echo '# 3 BAHÇE'; speech CAN Söz 46; }
{ one; printf '# 2 YOL\nBir.\n'; three; printf '# 4 İSKELE\nİki.\n'; } > d0
{ one; three; } > d1  # Page 1 is scene 1 and "2 OMITTED". Page 2 is scene 3 and "4 OMITTED".
{ three; one; echo 'Yeni.'; } > d2
nights 2
```
- Right: page 2 stays, and scene 1 goes on 2A. Nothing on page 2 has changed, and page 1 can't stay,
  since it gains a line. SPEC.md never reissues or renumbers an unchanged page. By NOTES.md, as many pages
  stay as the new order allows, and notices stay among them.
- Got: no page stays. Scene 3 goes out on page 1 with all 48 lines starred, and "4 OMITTED" follows scene 1.

It also happens when the edit is a new speaker:

```sh
one() { echo '# 1 EV'; speech "$1" Satır 217; }
four() { echo '# 4 İSKELE'; speech CAN Söz 90; }
{ one AYŞE; printf '# 2 BAHÇE\nBir.\n# 3 YOL\n'; four; } > d0
{ one AYŞE; printf '# 2 BAHÇE\nBir.\n'; four; } > d1  # Page 5 is scene 2, "3 OMITTED" and the start of 4.
{ printf '# 2 BAHÇE\nBir.\n'; four; one ALİ; } > d2
nights 2
```
- Right: pages 5 and 6 stay, as they do if there never was a scene 3.
- Got: page 5 goes out blank. Its text is on page 1, four blank pages before the rest of its speech, and
  "3 OMITTED" is alone on page 6E, at the end of the script.

**2. A new scene goes on the wrong side of a notice, if their numbers differ after a `/` or `.`.**

```sh
printf '# 1 EV\n# 2/9 YOL\n' > d0
printf '# 1 EV\n' > d1
printf '# 1 EV\n# 2/10 BAHÇE\n' > d2
nights 2
```
- Right: "2/9 OMITTED" and then scene 2/10, so page 1 stays and 1A is added. That's what 2/8 and 2/9 get.
  NOTES.md has such numbers, and puts new scenes on either side of a notice by their numbers.
- Got: page 1 is reissued, with scene 2/10 in front of "2/9 OMITTED".
- So does 2.10 go in front of "2.9 OMITTED", and 1.9A after "1.10 OMITTED". Turkish letters are out of order
  too: 12D goes in front of "12Ç OMITTED".

**3. A page from the old writer is reissued for a no-break space at the end of a paragraph.**
- Input: the old writer's script of `[("H", "1 EV"), ("A", "Kapı açılır.\u00a0")]`, revised with a draft of
  that very text, no-break space included.
- Right: "no page has changed". The text is the same, and by NOTES.md such a space is no part of it.
- Got: page 1 goes out, looking the same but for a star on "Kapı açılır."

**4. The star for removed text skips a sheet that goes out just for its cue.** This one is slight.

```sh
{ echo '# 1 EV'; speech AYŞE Satır 107; printf '\nKapı çalar.\nSon.\n'; } > d0
{ echo '# 1 EV'; speech ALİ Satır 107; printf '\nSon.\n'; } > d1
nights 1
```
- Right: a star on "Satır 107.", which ends sheet 2. By NOTES.md it's the line before the gap, unless that
  line's page stays, and page 2 goes out.
- Got: the star is on "Son.", on sheet 3.

### For the owner to decide
Each of these was seen. README.md or NOTES.md allows it, or doesn't rule it out.
- **A catch-up can leave the wrong speaker's cue, with no warning.** Lock a 60-line speech of AYŞE's. A
  revision 1 that's discarded gives it to ALİ, the real one gives it to VELİ, and revision 2 edits the
  heading. Someone who holds the discarded one gets only page 1, and their page 2 still says
  "ALİ (CONT'D)". The ticket says that a cue always names its speech's speaker.
- **A sheet can print the same as the page that it replaces.** Doubling a space where a paragraph runs on
  to page 2 reissues page 2, with a star and no change that anyone can see.
- **A word processor's apostrophe doubles the cue.** `@AYŞE (CONT’D)` gets "AYŞE (CONT’D) (CONT'D)".
- **A cut scene can leave no notice,** if the old writer's script has its number twice. With scenes 12, 13,
  12-EK and 14, cutting 12-EK gives one star, and no notice or line in the summary.
- **A notice can name the wrong scene.** Cutting "# 12 A İÇ. EV", or "# 12–A" with an en dash, says that
  scene 12 is cut.
- **A spoken line such as "#2 olduk." becomes scene 2** with no warning, if no scene has that number.
  Removing the line later leaves "2 OMITTED".
- **A scene that's rewritten much shorter is spread thinly.** Five pages rewritten as five one-line
  speeches go out as five sheets with one speech on each.
- **A page that its own scene has twice can go out again unchanged,** even if it's far more than a stock
  reply. In 8 of the 500 shoots that had repeated text, one more page could have stayed on one night.
