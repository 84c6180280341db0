// Why the search may take the passes in any order, and those with no choice first.
part of placing_search

// A pass that adds to no group but `only` may as well go there before the earlier ones are placed.
proof fn no_choice_goes_first(
  earlier: [Offer],
  offer: Offer,
  later: [Offer],
  rooms: [Credits],
  only: Int,
) {
  spec all = earlier + [offer] + later
  spec rest = earlier + later
  spec left = placed_in(only, offer, rooms)

  require every group in 0..rooms.size { group == only or added(offer, rooms, group) == 0 }

  claim least_left(all, rooms) == least_left(rest, left)

  decreases earlier.size

  if earlier.is_empty() {
    least_is_least(all, rooms, only)
    less_room_leaves_no_more(later, left, placed_in(a_best_group(all, rooms), offer, rooms))
  } else {
    prove every group in -1..rooms.size {
      least_left(all[1..], placed_in(group, earlier[0], rooms))
        == least_left(rest[1..], placed_in(group, earlier[0], left))
    } by {
      no_choice_goes_first(earlier[1..], offer, later, placed_in(group, earlier[0], rooms), only)
    }

    least_is_least(all, rooms, a_best_group(rest, left))
    least_is_least(rest, left, a_best_group(all, rooms))
  }
}

// Any pass may as well be placed first.
proof fn may_go_first(
  earlier: [Offer],
  offer: Offer,
  later: [Offer],
  rooms: [Credits],
  group: Int,
) {
  spec all = earlier + [offer] + later
  spec rest = earlier + later
  spec left = placed_in(group, offer, rooms)

  claim least_left(all, rooms) <= least_left(rest, left)

  decreases earlier.size

  if earlier.is_empty() {
    least_is_least(all, rooms, group)
  } else {
    spec best = a_best_group(rest, left)
    spec next = placed_in(best, earlier[0], rooms)
    prove placed_in(group, offer, next) == placed_in(best, earlier[0], left)
    may_go_first(earlier[1..], offer, later, next, group)
    least_is_least(all, rooms, best)
  }
}

proof fn no_order_leaves_more(offers: [Offer], shuffled: [Offer], rooms: [Credits]) {
  require is_permutation(offers, shuffled)

  claim least_left(shuffled, rooms) <= least_left(offers, rooms)
  decreases offers.size

  if offers.size > 0 {
    spec at = shuffled.find(offers[0]) else 0
    spec best = a_best_group(offers, rooms)
    may_go_first(shuffled[..at], offers[0], shuffled[at + 1..], rooms, best)
    no_order_leaves_more(
      offers[1..],
      shuffled[..at] + shuffled[at + 1..],
      placed_in(best, offers[0], rooms),
    )
  }
}
