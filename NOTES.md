# Notes

## Rules that must always hold
1. Swapping the issued sheets into the previous script gives exactly the new text.
2. A page whose contents haven't changed is never reissued or renumbered, whether or not it has a notice.
3. A speaker's name is never stranded on a different page from the start of the speech.
4. A cut scene leaves a notice, which stays until the scene comes back.
5. A new page has a number of its own, which says where it goes in the script.
6. Nothing goes out unless the old reader reads it back as it was meant.
7. What has been issued is never overwritten, and a run that fails leaves no half of an issue or a
   catch-up.
8. Reading only the starred lines misses no change. With the sheets swapped in, each unbroken stretch of
   unstarred lines, including pages that stay, was in the held script word for word, and the stretches
   come in the same order. Cues are no part of those stretches.
9. Stars aside, swapping a catch-up into the held script gives exactly the current one, cues included.
10. A catch-up for one night gives the same sheets.txt and summary as that night's `revise`.
11. A printed page has a cue exactly when it opens in mid-speech, and the cue names that speech's speaker.
12. A page that goes out anyway never pushes other scenes off their pages.

## Other rules
These are the ones that neither SPEC.md nor README.md gives.

### Drafts and what's ignored
- A draft is refused if it has no scenes, text before the first heading, a scene number twice, a name
  with no spoken line, a tab or a control character inside a line, or a name whose directions leave
  no room on the page for the speech.
- A draft's line endings, and whether a letter such as ş is stored as one character or two, aren't part of
  its text. Spaces and invisible characters inside a line are.
- An issued paragraph with nothing to see is ignored. A page that stays keeps what's ignored, in script.lsp
  and script.txt. But if that would now be inside a paragraph, or outside any, the whole script is stored
  without it.

### Laying out pages
- A page holds 55 lines. Action wraps at 60 characters, a name at 38, speech at 35 and a direction at
  25. A word that's wider than its column is split.
- Text that's being laid out breaks between two speeches or paragraphs of action, and not after a
  heading, unless that would leave the page more than half empty. There's no (MORE).
- Text stays on its page where it fits. Overflow goes on the blank pages that follow, or on the next page
  if that has changed too and all of its own text fits as well, and otherwise on new lettered pages.
- A heading that would end a page goes with its scene onto the next one, unless that one hasn't changed,
  or the heading is all that's left on its own page.
- Text that's added between two unchanged pages, or after an unchanged last page, gets a lettered page even
  if they have room. In front of an unchanged page 1, it's 0A. After 12Z comes 12ZA.
- A page whose text is all gone is reissued once, saying that it's omitted, and keeps its number.
- A sheet shows the revision that issued it. A draft that changes nothing gives an empty sheets.txt,
  and uses up no revision number.

### What stays
- A page is unchanged if its words and its cue are, even where an earlier edit would now wrap the words
  differently. But if a name would be stranded in front of it, the name and its first words go on one
  page, so it has changed.
- A page whose words another scene repeats is looked for in its own scene, near where it was, and next to
  its unchanged neighbors. One that its own scene repeats is only looked for in the last two ways.
- A page whose cue alone changes goes out with the lines and the number that it had, if its words are still
  among the text that was around them.
- When scenes change places, the new order wins, whichever of them the writer moved. First, as many pages
  stay as it allows, so a short scene gives way to a long one. Of scenes whose pages go out anyway, those
  with more matching paragraphs keep their pages, unless another choice keeps more scenes and as much of the
  pages, or a whole page more. A page that goes out just for its cue doesn't count toward that. A scene that
  gives way is reissued at its new place, which is the exception to rule 12, and the pages it left go blank.
- A heading that moves by itself, or a scene that's numbered again, leaves the text on its pages, if
  comparing paragraphs still finds it there.

### Notices and scene numbers
- A notice reads "12 OMITTED", and stands where its scene did. When scenes change places, it stays
  among those whose pages stay. A page that goes out anyway, for an edit or its cue, has no say in which
  those are. A scene that's given a new number counts as cut and added.
- New scenes go on either side of a notice by their numbers. But where a scene has moved in between them,
  the notice stays with its page. Scenes that were issued out of order stay where they are.
- A scene's number is the digits and letters that its heading begins with. After a `.`, `/` or `-` it
  only goes on with a digit or a single letter. So 12/A and 12.3 are numbers, and "12.İÇ. EV" is scene 12.
- Scene numbers are compared from the left, ignoring case and the `.`, `/` or `-` between parts. Runs of
  digits go by value, and before letters. Letters go by the Turkish alphabet, with Q, W and X as in English,
  and any others after Z. A number comes before those that extend it. Of two that tie, the one that begins
  with fewer digits is first, and then their characters' codes decide: 7 before 07, and 12/A, 12A, 12a.

### Cues
- A cue's name may be several pages back, with blank pages between. Speech with no name above it, which
  only the old writer allows, has no cue. An issued page counts as having the cue that its script gives it.
- The cue is indented by 22 spaces, and is on one line however long. It takes the place of the empty line
  under the page number, and uses none of the 55 lines.

### Stars
- Stars never affect page breaks or which sheets go out. A star is its line's 62nd character, so a full
  line of 60 has a space in front of it. A longer cue is followed by a space and its star.
- Sheets are compared word by word with the held script, so one changed word doesn't star its whole speech,
  and stars from earlier nights don't carry over. A word has also changed if its kind, the spaces before it,
  or whether it starts a paragraph has. Each part of a word that was split counts as a word.
- Text that changed places counts as removed and added, and never as the text of a page that stays.
- Where text is removed and nothing replaces it, the line with the word before the gap is starred. If
  that word is missing or on a page that stays, it's the line with the word after, unless its page stays too.
  For this star, a page counts as staying if it goes out just for its cue, or was changed back.
- A cue that its page didn't have is starred if the words under it were another speaker's, going by the
  first that isn't new. If all of that speech's words on the sheet are new, it's starred if it replaces
  another cue. So a speech that only slides onto another sheet gets its cue without a star.

### Catch-ups
- A catch-up's pages are in order, and are starred and counted like a revision's. They include a page that
  was changed back, whose lines have no stars, and one that was added and emptied, as "add page 1A (now
  blank)". A blank sheet is starred even if the held page was blank too.
