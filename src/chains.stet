// Works out how many pages can stay, given the places where each one's words are in a new text.
import ./script { Span }

// An issued page, by its position in the script, and the span of the new words that it could keep.
pub data Place { page: Size, start: Size, end: Size } where start < end

pub fn Place.span(self) -> Span { Span { start: @start, end: @end } }

// Two pages can both stay only if the text has them in their old order, and they share no word.
pub fn Place.precedes(self, next: Place) -> Bool { @page < next.page and @end <= next.start }

// Some of these places, whose pages can all stay together.
pub spec fn is_chain(chain: [Place], places: [Place]) -> Bool {
  every place in chain { places.has(place) }
    and every at in 1..chain.size { chain[at - 1].precedes(chain[at]) }
}

// Where it has a choice, working back from the end, it takes the place with the lowest cost.
pub fn longest(places: [Place], cost: fn(Place) -> Int) -> List<Place> {
  claim is_chain(result, places)
  claim every chain: List<Place> {
    if is_chain(chain, places) { chain.size <= result.size }
  }

  tiers = tiers_of(places)
  var chain = List<Place>()
  for tier in reverse tiers {
    invariant every place in chain { places.has(place) }
    invariant every index in 1..chain.size { chain[index].precedes(chain[index - 1]) }

    choices = tier.filter(place => chain.is_empty() or place.precedes(chain[chain.size - 1]))
    chain.push(choices.min_by(cost) else panic("a place follows one in the tier below"))
  }

  prove every other: List<Place> {
    if is_chain(other, places) { other.size <= tiers.size }
  } by {
    chain_climbs(other, places, tiers)
  }

  chain.reversed()
}

// Sorts places by the length of the longest chain that ends with each.
fn tiers_of(places: [Place]) -> List<List<Place>> {
  claim are_tiers(result, places)

  // A page's later places come first, so that none is put on top of another of the same page.
  in_order = places.sorted_by(place => (place.page, -place.start))
  var tiers = List<List<Place>>(), earliest_ends = List<Size>()
  for at, place in in_order {
    invariant are_tiers(tiers, in_order[..at])
    invariant earliest_ends.size == tiers.size and earliest_ends.is_sorted()
    invariant every level, tier in tiers {
      every member in tier { earliest_ends[level] <= member.end }
    }

    level = earliest_ends.partition_point(end => end <= place.start)
    if level == tiers.size {
      tiers.push([place])
      earliest_ends.push(place.end)
    } else {
      tiers[level].push(place)
      earliest_ends[level] = min(earliest_ends[level], place.end)
    }
  }

  tiers
}

// The tiers hold just these places, and a place only precedes those in higher tiers.
spec fn are_tiers(tiers: [List<Place>], places: [Place]) -> Bool {
  every place in places {
    any level in 0..tiers.size { tiers[level].has(place) }
  }
    and every tier in tiers {
      every place in tier { places.has(place) }
    }
    and every high in 0..tiers.size {
      every low in 0..=high {
        every first in tiers[high] {
          every second in tiers[low] { not first.precedes(second) }
        }
      }
    }
}

// Each place of a chain is in a higher tier than the one before.
proof fn chain_climbs(chain: [Place], places: [Place], tiers: [List<Place>]) {
  require is_chain(chain, places), are_tiers(tiers, places)
  claim if chain.last() is some(last) {
    any level in 0..tiers.size { tiers[level].has(last) and chain.size <= level + 1 }
  }

  if chain.size > 1 { chain_climbs(chain[..chain.size - 1], places, tiers) }
}
