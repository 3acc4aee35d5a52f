# Notes

## Rules that must always hold
1. Swapping the issued sheets into the previous script gives exactly the new text.
2. A page whose contents haven't changed is never reissued or renumbered, whether or not it has a notice.
3. A speaker's name is never stranded on a different page from the start of the speech.
4. A cut scene leaves a notice, which stays until the scene comes back.
5. A new page has a number of its own, which says where it goes in the script.
6. Nothing goes out unless the old reader reads it back as it was meant.
7. What has been issued is never overwritten, and a run that fails leaves no half of an issue or a
   catch-up.
8. Reading only the starred lines misses no change. With the sheets swapped in, each unbroken stretch of
   unstarred lines, including pages that stay, was in the held script word for word, and the stretches
   come in the same order. Cues are no part of those stretches.
9. Stars aside, swapping a catch-up into the held script gives exactly the current one, cues included.
10. A catch-up for one night gives the same sheets.txt and summary as that night's `revise`.
11. A printed page has a cue exactly when it opens in mid-speech, and the cue names that speech's speaker.
12. A page that goes out anyway never pushes other scenes off their pages.

## Other rules
- A page holds 55 lines. Action wraps at 60 characters, a name at 38, speech at 35 and a direction at
  25. A word that's wider than its column is split.
- Text that's being laid out breaks between two speeches or paragraphs of action, and not after a
  heading, unless that would leave the page more than half empty. There's no (MORE).
- A page is unchanged if its words and its cue are, even where an earlier edit would now wrap the words
  differently.
- Splitting or joining a paragraph, or changing its spaces, changes the page, even if that's right at a
  line or page break and the sheet prints the same.
- When scenes change places, the new order wins, and as many pages stay as it allows. So of a long scene
  and a short one, the short one is reissued at its new place, whichever of them the writer moved. The
  pages that it left are reissued blank.
- A short page that can stay, cue and all, stays wherever its words now are, even if the scenes between then
  leave their pages. With a new cue, it only keeps its lines if they're still among the text around them.
- Where scenes change places and their pages go out anyway, those with more matching paragraphs keep their
  pages, unless another choice keeps more scenes and as much of the pages, or a whole page more. A page that
  goes out just for its cue doesn't count toward that. Rule 12 can't hold for both scenes then, so one with
  a new speaker can keep its pages, and send a short edited scene to a new place.
- A heading that moves by itself, or a scene that's numbered again, leaves the text on its pages, if
  comparing paragraphs still finds it there.
- If a name would be stranded in front of an unchanged page, the name and its first words go on one
  page. The second page has then changed, and is reissued.
- A page whose words another scene repeats, as a flashback does, is looked for in its own scene, near
  where it was, and next to its unchanged neighbors.
- A page with just a stock reply that its own scene has twice is only looked for near where it was, and
  next to its unchanged neighbors. So it can go out again when the text around it moves.
- Text stays on its page where it fits, as far as comparing paragraphs can tell where it went. Overflow
  goes on the blank pages that follow, or on the next page if that has changed too and all of its own text
  fits as well, and otherwise on new lettered pages.
- A heading that would end a page goes with its scene onto the next one, unless that one hasn't changed,
  or the heading is all that's left on its own page.
- Text that's added between two unchanged pages gets a lettered page, even if they have room. So does
  text after an unchanged last page. In front of an unchanged page 1, it's 0A.
- After 12Z comes 12ZA.
- A page whose text is all gone is reissued once, saying that it's omitted, and keeps its number.
- A notice reads "12 OMITTED", and stands where its scene did. When scenes change places, it stays
  among those whose pages stay. A page that goes out anyway, for an edit or its cue, has no say in which
  those are. A scene that's given a new number counts as cut and added.
- New scenes go on either side of a notice by their numbers, even if that reissues the notice's page. But
  where a scene has moved in between them, the page stays.
- A scene's number is the digits and letters that its heading begins with. After a `.`, `/` or `-` it
  only goes on with a digit or a single letter. So 12/A and 12.3 are numbers, and "12.İÇ. EV" is scene 12.
- Scene numbers are compared from the left, ignoring case and the `.`, `/` or `-` between parts. Runs of
  digits go by value, and before letters. Letters go by the Turkish alphabet, with Q, W and X as in English,
  and any others after Z. A number comes before those that extend it. Of two that tie, the one that begins
  with fewer digits is first, and then their characters' codes decide: 7 before 07, and 12/A, 12A, 12a.
  Scenes that were issued out of order stay where they are.
- Numbers like 12-EK aren't supported. That's scene 12, so a draft that has both is refused. 12EK works.
- Titles and unnumbered headings aren't supported. If a script from the old writer has them, its first
  revision drops the title, and leaves a notice such as "İÇ. OMITTED" for each such heading.
- A sheet shows the revision that issued it. A draft that changes nothing gives an empty sheets.txt,
  and uses up no revision number.
- Spaces and invisible characters at the ends of a draft's lines, its line endings, and whether a
  letter such as ş is stored as one character or two, aren't part of its text. Those inside a line are.
- Spaces and invisible characters at the ends of an issued paragraph aren't part of its text either, and a
  paragraph with nothing else is ignored. A page that stays keeps them in script.lsp and script.txt. But if
  that would now put one inside a paragraph, or leave it outside any, the whole script is stored without them.
- If such characters begin a word that was split over two pages, the word now splits elsewhere, so both
  pages go out once.
- A draft is refused if it has no scenes, text before the first heading, a scene number twice, a name
  with no spoken line, a tab or a control character inside a line, or a name whose directions leave
  no room on the page for the speech.

## Cues
- A page opens in mid-speech if its first line is speech or a direction. The name may be several pages
  back, with blank pages between.
- The cue is 22 spaces, the whole name, a space and "(CONT'D)", on one line however long. A name that ends
  with exactly "(CONT'D)" doesn't get another.
- It takes the place of the empty line under the page number, and uses none of the 55 lines.
- The paged format stores no cues. An issued page counts as having the cue that its script gives it, so
  none goes out merely because it was first printed without one.
- A page goes out when only its cue changes, with the lines and the number that it had, and that cue is
  starred. So for rule 2, a cue is part of its page's contents.
- Speech with no name above it, which only the old writer allows, has no cue.

## Stars and catch-ups
- Only sheets.txt has stars, and not after `lock`. They never affect page breaks or which sheets go out.
- A star is its line's 62nd character, so a full line of 60 has a space in front of it. A longer cue is
  followed by a space and its star.
- Sheets are compared word by word with the held script, so stars from earlier nights don't carry over.
- A line is starred if it has a new or changed word. A word has also changed if its kind, the spaces
  before it, or whether it starts a paragraph has. Each part of a word that was split counts as a word.
- Text that only wraps differently, or slides to another sheet, isn't starred. Text that changed places
  counts as removed and added, and never as the text of a page that stays.
- Where text is removed and nothing replaces it, the line with the word before the gap is starred. If
  that word is missing or on a page that stays, it's the line with the word after, unless its page stays too.
  For this star, a page that goes out just for its cue counts as one that stays.
- A new notice is starred, and so is every blank sheet's "(PAGE 4 OMITTED)", even in a catch-up where
  the page was blank, and is blank again.
- A cue that its page didn't have is starred if the words under it were another speaker's, going by the
  first that isn't new. If all of that speech's words on the sheet are new, it's starred if it replaces
  another cue. So a speech that only slides onto another sheet gets its cue without a star.
- Changing one word of a long speech doesn't star all of it.
- A catch-up has each page whose revision is later than the latest in the held script, once, in order,
  with its own revision. That includes a page that was changed back, whose lines have no stars. It counts
  as a page that stays, so the star for text removed right after it goes to the word after the gap.
- A catch-up also has each page whose cue differs between the two scripts, with its own revision, and starred
  and counted as usual. That comes of a discarded revision, or a rename that was issued before there were cues.
- A page that was added and emptied on missed nights is in the catch-up, as "add page 1A (now blank)".
- A catch-up is refused unless the pages with later revisions make the held script's lines and revision
  numbers into the current one's. A page that's only there for its cue doesn't count toward that, or swapped
  arguments could undo a revision.
