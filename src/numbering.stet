// Reads a scene's number from its heading, and puts such numbers in order.
import unicode

// The number that a heading or a notice begins with. It's 12/A in "12/A İÇ", but 12 in "12/İÇ".
pub fn leading_number(text: Str) -> Str {
  // The old writer lets a heading have no number, and then its first word has to do.
  if not starts_with_digit(text) { return text.cut(' ').0 }

  var size = leading_word(text).size
  while text.get(size) is some('.' | '/' | '-') {
    part = leading_word(text[size + 1..])
    if not (starts_with_digit(part) or part.char_count() == 1) { break }
    size += 1 + part.size
  }

  text[..size]
}

fn starts_with_digit(text: Str) -> Bool { text.get(0) is some('0'..='9') }

fn leading_word(text: Str) -> Str {
  unicode.split_prefix_where(text, char => char.is_digit() or unicode.is_letter(char)).0
}

const digits = ascii_set("0123456789")
const alphabet = "ABCÇDEFGĞHIİJKLMNOÖPQRSŞTUÜVWXYZ"

// Scene 9 comes before 10, 10 before 10A, and 2/9 before 2/10. The spelling only settles ties.
pub fn comes_before(first: Str, second: Str) -> Bool {
  (parts_of(first), first.skip(0, digits), first)
    < (parts_of(second), second.skip(0, digits), second)
}

// A run of digits, or one letter. A run may be too long for an Int, so it goes by how many digits
// it has after its leading zeros, and then by those digits.
data NumberPart { is_letter: Bool, rank: Int, text: Text }

NumberPart is Ordered

fn parts_of(number: Str) -> List<NumberPart> {
  var parts = List<NumberPart>()
  for (at, char) in unicode.char_indices(number) {
    if char.is_digit() {
      if number.get(at - 1) is some('0'..='9') { continue }
      value = number[number.skip(at, "0")..number.skip(at, digits)]
      parts.push(NumberPart { is_letter: false, rank: value.size, text: value })
    } else if char is not '.' | '/' | '-' {
      capital = if char == 'i' { "İ" } else { "{unicode.upper_char(char)}" }
      rank = alphabet.find_bytes(capital) else alphabet.size
      parts.push(NumberPart { is_letter: true, rank, text: capital })
    }
  }

  parts
}
