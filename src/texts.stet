// What's compared, to tell where the issued pages have gone in a rewrite.
import ./script { Piece, Span }

// These are words and not lines, since an edit rewraps the rest of its paragraph, which may run on
// to a page that hasn't changed.
pub data Texts {
  pages: [Span],  // each issued page's span of `old_words`
  old_words: [Piece],
  new_words: [Piece],
}
