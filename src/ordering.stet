// Picks scenes that haven't changed places with each other.

// Takes each candidate that's in order with those that were taken before it, so the earlier ones
// are preferred. `positions` says where one was and where it is. The result is in the text's order.
pub fn those_in_order<T: Copy>(candidates: [T], positions: fn(T) -> (Size, Size)) -> List<T> {
  var taken = List<T>()
  for candidate in candidates {
    (before, after) = positions(candidate)
    at = taken.partition_point(other => positions(other).0 < before)
    if at > 0 and positions(taken[at - 1]).1 >= after { continue }
    if at < taken.size and positions(taken[at]).1 <= after { continue }
    taken.insert(at, candidate)
  }

  taken
}
