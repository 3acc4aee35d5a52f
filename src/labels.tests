fn twelve(letters: Str) -> Label {
  Label {
    number: 12,
    letters: letters.bytes.map(letter => u8(alphabet.find(letter) else panic("not a letter"))),
  }
}

fn after(letters: Str) -> Text { "{between(twelve(letters), Label { number: 13 })}" }
fn inside(previous: Str, next: Str) -> Text { "{between(twelve(previous), twelve(next))}" }

test "overflow pages take the next letter" {
  expect [after(""), after("A"), after("Z"), after("ZA")] == ["12A", "12B", "12ZA", "12ZB"]
  expect "{between(twelve(""), none)}" == "12A"
}

test "there's room between any two lettered pages" {
  expect [inside("A", "B"), inside("AA", "B"), inside("A", "AA")] == ["12AA", "12AB", "12AaA"]
  expect [inside("", "A"), inside("aA", "A"), inside("", "aA")] == ["12aA", "12aB", "12aaA"]
}

test "pages stay in order wherever they're added" (places: List<u8>) {
  var labels: List<Label> = [twelve("")]
  for place in places {
    at = Int(place) % labels.size
    labels.insert(at + 1, between(labels[at], labels.get(at + 1)))
  }

  expect labels.is_sorted() and Set.of(labels).size == labels.size
}
