// Facts about the words of a text, as `Str.words` gives them, for the proofs about printing.

pub spec fn is_blank(byte: u8) -> Bool { byte is ' ' | '\t' | '\n' | '\r' | '\x0c' }

// Whatever follows such a text begins a new word.
pub spec fn ends_word(text: [u8]) -> Bool { text.is_empty() or is_blank(text[text.size - 1]) }

pub proof fn words_add_up(first: [u8], second: [u8]) {
  require ends_word(first) or second.is_empty() or is_blank(second[0])
  decreases first.size
  claim (first + second).word_list() == first.word_list() + second.word_list()

  // Takes off the first word.
  start = first.word_start(0)
  if start < first.size { words_add_up(first[first.word_end(start + 1)..], second) }
}

pub proof fn blanks_add_no_words(blanks: [u8], text: [u8]) {
  require every byte in blanks { is_blank(byte) }
  claim (blanks + text).word_list() == text.word_list()
}
