// Each is a page, a start and an end.
fn places_of(triples: [(Size, Size, Size)]) -> List<Place> {
  triples.map(((page, start, end)) => Place { page, start, end })
}

fn kept(triples: [(Size, Size, Size)]) -> List<Size> {
  longest(places_of(triples), place => place.start).map(place => place.page)
}

test "one page gives way to two that it has passed" {
  expect kept([(0, 1, 2), (1, 2, 3), (2, 0, 1)]) == [0, 1]
  expect kept([(0, 2, 3), (1, 0, 1), (2, 1, 2)]) == [1, 2]
}

test "pages can't share a word, and a page stays only once" {
  expect kept([(0, 0, 2), (1, 1, 3)]) == [0]
  expect kept([(0, 0, 1), (0, 1, 2), (0, 2, 3)]) == [0]
}

test "the cost settles a tie between two chains" {
  swapped = places_of([(0, 1, 2), (1, 0, 1)])
  expect longest(swapped, place => place.page) == swapped[..1]
  expect longest(swapped, place => place.start) == swapped[1..]
}

type Small = Int where 0 <= it <= 9

// The proof says nothing about a call that panics.
test "a chain is found among any places" (drawn: List<(Small, Small, Small)>) {
  places = drawn.map(((page, start, more)) => Place { page, start, end: start + 1 + more % 3 })
  expect longest(places, place => place.start).is_empty() == places.is_empty()
}
