// Page numbers with their letters, such as 12 and 12A.

// A letter is its place in this alphabet. The small a makes room in front of a lettered page, so
// 12aA comes between 12 and 12A.
const alphabet = "aABCDEFGHIJKLMNOPQRSTUVWXYZ"
const small_a = 0
const letter_z = 26

// Labels are ordered as their pages are.
pub data Label { number: Size, letters: List<u8> = [] }
  where letters.all(letter => letter <= letter_z), letters.last() != small_a

pub Label is Ordered

pub Label is Shown {
  fn text(self) -> Text {
    var text = "{@number}"
    for letter in @letters { text.push(alphabet[letter]) }
    text
  }
}
