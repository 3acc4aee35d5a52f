# Notes

## Open questions
- **What happens to the pages of a scene that moves?** Their text can't keep its page numbers and
  also read in the new order. The order wins, and as many pages stay as it allows. So of a long scene
  and a short one that change places, the short one is reissued at its new place, whichever of them
  the writer moved. The pages that it left are reissued blank.
- **What if a name would be stranded in front of a page that hasn't changed?** That can happen when a
  rewrite cuts the start of a speech that runs over two pages. The name and its first words go
  on one page, so the second page has then changed, and is reissued.
- **Is a draft the whole script, or only the scenes that changed?** It's the whole script, so a scene
  that it leaves out is cut.
- **Has a page changed if it would print the same?** Splitting or joining a paragraph right at a line or
  page break, or changing the spaces there, changes the text but maybe not the print. The page goes out,
  so that the swap gives exactly the new text. The alternative is to change script.lsp with no sheet.
- **May a new scene cost a notice its page?** New scenes go on either side of a notice by their numbers.
  So if a page opens with "2 OMITTED", a new scene 2A or 50 in that gap reissues it. The alternative is a
  lettered page in front, which keeps the page but puts 2A before 2.
- **Is a page with just a stock reply worth keeping at any distance?** If its own scene has that reply
  twice, it's only looked for near where it was, and next to its unchanged neighbors. So it can go out
  again when the text around it moves. Looking further could push other text off its pages.
- **Do any of the old writer's scripts have a title, or headings with no number?** A draft can have
  neither. So the first revision drops the title, and leaves a notice such as "İÇ. OMITTED" for each such
  heading. The alternative is to refuse those scripts, or to let drafts have a title.
- **Does the office number scenes like 12-EK?** That's read as scene 12, since it can't be told from
  "12-İÇ", so a draft that also has a scene 12 is refused. 12EK works.

## Rules that must always hold
1. Swapping the issued sheets into the previous script gives exactly the new text.
2. A page whose contents haven't changed is never reissued or renumbered.
3. A speaker's name is never stranded on a different page from the start of the speech.
4. A cut scene leaves a notice, which stays until the scene comes back.
5. A new page has a number of its own, which says where it goes in the script.
6. Nothing goes out unless the old reader reads it back as it was meant.
7. What has been issued is never overwritten, and a run that fails leaves no half of an issue.

## Other rules
- A page holds 55 lines. Action wraps at 60 characters, a name at 38, speech at 35 and a direction at
  25. A word that's wider than its column is split.
- Text that's being laid out breaks between two speeches or paragraphs of action, and not after a
  heading, unless that would leave the page more than half empty. There's no (MORE) or (CONT'D),
  since those would make one page's contents depend on another's.
- A page is unchanged if its words are, even where an earlier edit would now wrap them differently.
- A page whose words another scene repeats, as a flashback does, is looked for in its own scene, near
  where it was, and next to its unchanged neighbors.
- Text stays on its page where it fits, as far as comparing paragraphs can tell where it went. Overflow
  goes on the blank pages that follow, or on the next page if that has changed too and has room, and
  otherwise on new lettered pages.
- A heading that would end a page goes with its scene onto the next one, unless that one hasn't changed,
  or the heading is all that's left on its own page.
- Text that's added between two unchanged pages gets a lettered page, even if they have room. So does
  text after an unchanged last page. In front of an unchanged page 1, it's 0A.
- After 12Z comes 12ZA.
- A page whose text is all gone is reissued once, saying that it's omitted, and keeps its number.
- A notice reads "12 OMITTED", and stands where its scene did. When scenes change places, it stays
  among those whose pages stay. A scene that's given a new number counts as cut and added.
- A scene's number is the digits and letters that its heading begins with. After a `.`, `/` or `-` it
  only goes on with a digit or a single letter. So 12/A and 12.3 are numbers, and "12.İÇ. EV" is scene 12.
- A sheet shows the revision that issued it. A draft that changes nothing gives an empty sheets.txt,
  and uses up no revision number.
- Spaces and invisible characters at the ends of a draft's lines, its line endings, and whether a
  letter such as ş is stored as one character or two, aren't part of its text. Those inside a line are.
- A draft is refused if it has no scenes, text before the first heading, a scene number twice, a name
  with no spoken line, a tab or a control character inside a line, or a name whose directions leave
  no room on the page for the speech.
