// The scenes are in their old order, and each is given as where it is now, and its weight.
fn scenes_of(pairs: [(Size, Size)]) -> List<Weighted> {
  List.filled_by(pairs.size, before => Weighted {
    heading: Heading { before, after: pairs[before].0 },
    weight: pairs[before].1,
  })
}

fn chosen(pairs: [(Size, Size)]) -> (List<Size>, Size) {
  found = choice(scenes_of(pairs))
  (found.headings.map(heading => heading.before), found.weight)
}

test "one heavy scene outweighs two light ones that have passed it" {
  expect chosen([(2, 5), (0, 2), (1, 2)]) == ([0], 5)
  expect chosen([(2, 3), (0, 2), (1, 2)]) == ([1, 2], 4)
}

test "of two scenes that change places and weigh the same, the one that was first is chosen" {
  expect chosen([(1, 3), (0, 3), (2, 1)]) == ([0, 2], 4)
}

test "a scene that was issued twice starts at its first copy, unless the second can follow more" {
  expect chosen([(1, 2), (1, 5)]) == ([0], 5)
  expect chosen([(1, 2), (0, 1), (1, 5)]) == ([1, 2], 6)
}

type Weight = Int where 1 <= it <= 4
type Drawn = List<(u8, Weight)> where it.size <= 8

// Tries every scene both in and out.
fn most_weight(scenes: [Weighted], earliest: Size) -> Int {
  first = scenes.first() else return 0
  without = most_weight(scenes[1..], earliest)
  if first.heading.after < earliest { return without }
  max(without, first.weight + most_weight(scenes[1..], first.heading.after + 1))
}

test "no scenes that are in order weigh more than those that are chosen" (drawn: Drawn) {
  var pairs = List<(Size, Size)>()
  for at, (place, weight) in drawn { pairs.push((place % 8 * 8 + at, weight)) }

  scenes = scenes_of(pairs)
  (picked, weight) = chosen(pairs)
  expect picked.is_sorted() and picked.map(at => pairs[at].0).is_sorted()
  expect picked.sum(at => pairs[at].1) == weight and weight == most_weight(scenes, 0)
}
