// Of scenes that have changed places, finds those that are still in order and weigh the most.
import ./passages { Heading }

pub data Weighted { heading: Heading, weight: Size } where weight > 0

pub data Choice { headings: List<Heading>, weight: Size }

// A heading, and the weight of the heaviest choice that can stand in front of it.
data Link { heading: Heading, weight_in_front: Size }

// Where it has a choice, working back from the end, it takes the scene that was issued first.
pub fn choice(scenes: [Weighted]) -> Choice {
  // For each weight, the earliest place in the new text by which a choice weighs more than that.
  var earliest_ends = List<Size>()
  var links_by_weight = Map<Size, List<Link>>(), first_copies = Map<(Size, Size), Heading>()
  for scene in scenes.sorted_by(other => other.heading.before) {
    after = scene.heading.after
    weight_in_front = earliest_ends.partition_point(end => end < after)
    weight = weight_in_front + scene.weight
    earliest_ends.grow_to(weight, after)
    earliest_ends[weight_in_front..weight].fill(after)

    // The old writer lets a script have a scene's number twice. If both copies can follow as much,
    // the new scene starts at the first, and counts as the heavier.
    heading = first_copies.get_or_insert((after, weight_in_front), scene.heading)
    links_by_weight.get_or_insert(weight, []).push(Link { heading, weight_in_front })
  }

  var headings = List<Heading>(), weight_left = earliest_ends.size
  while weight_left > 0 {
    link = links_by_weight[weight_left].first_where(other => {
      headings.is_empty() or other.heading.after < headings[headings.size - 1].after
    }) else panic("that weight was found in front of the last heading")

    headings.push(link.heading)
    weight_left = link.weight_in_front
  }

  Choice { headings: headings.reversed(), weight: earliest_ends.size }
}
