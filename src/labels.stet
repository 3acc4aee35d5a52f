// Page numbers with their letters, such as 12 and 12A.

// A letter is its place in this alphabet. The small a makes room in front of a lettered page, so
// 12aA comes between 12 and 12A.
const alphabet = "aABCDEFGHIJKLMNOPQRSTUVWXYZ"
const small_a = 0
const letter_a = 1
const letter_z = 26

// Labels are ordered as their pages are.
pub data Label { number: Size, letters: List<u8> = [] }
  where letters.all(letter => letter <= letter_z), letters.last() != small_a

pub Label is Ordered

pub Label is Shown {
  fn text(self) -> Text {
    var text = "{@number}"
    for letter in @letters { text.push(alphabet[letter]) }
    text
  }
}

// The label for a new page that goes between these two. There's no `next` at the end of a script.
pub fn between(previous: Label, next: Label?) -> Label {
  require if next is some(limit) { previous < limit }

  // The new page has a number of its own, which sorts it into its place.
  claim previous < result and result.number == previous.number
  claim if next is some(limit) { result < limit }

  limit = next else return previous.following()
  if previous.following() < limit { return previous.following() }

  letters = if limit.letters.starts_with(previous.letters) {
    limit.letters[..limit.letters.size - 1] + [small_a, letter_a]  // 12aA is between 12 and 12A.
  } else {
    (copy previous.letters) + [letter_a]  // 12AA is between 12A and 12B.
  }

  // Either way the new letters extend the previous ones, so they sort after them.
  prove letters.starts_with(previous.letters) and previous.letters.size < letters.size
  Label { number: previous.number, letters }
}

// 12 is followed by 12A, 12A by 12B, and 12Z by 12ZA.
fn Label.following(self) -> Label {
  claim self < result and result.number == @number

  if @letters.last() is some(last) and last < letter_z {
    Label { number: @number, letters: @letters[..@letters.size - 1] + [last + 1] }
  } else {
    Label { number: @number, letters: (copy @letters) + [letter_a] }
  }
}
