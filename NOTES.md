# Notes

## Open questions
- **What happens to the pages of a scene that moves?** Their text can't keep its page numbers and
  also read in the new order. The order wins: the scene is reissued at its new place, and the pages
  that it left are reissued blank.
- **What if a name would be stranded in front of a page that hasn't changed?** That can happen when a
  rewrite cuts the start of a speech that runs over two pages. The name and its first words go
  on one page, so the second page has then changed, and is reissued.
- **Is a draft the whole script, or only the scenes that changed?** It's the whole script, so a scene
  that it leaves out is cut.

## Rules that must always hold
1. Swapping the issued sheets into the previous script gives exactly the new text.
2. A page whose contents haven't changed is never reissued or renumbered.
3. A speaker's name is never stranded on a different page from the start of the speech.
4. A cut scene leaves a notice, which stays until the scene comes back.
5. A new page has a number of its own, which says where it goes in the script.
6. Nothing goes out unless the old reader reads it back as it was meant.
7. What has been issued is never overwritten, and a run that fails leaves no half of an issue.
