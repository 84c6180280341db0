// Quick bounds on what passes can leave unfilled, which let the search skip most placings.
import ./bottleneck
import ./editions { Credits }
import ./offers {
  Offer, a_best_group, added, after, an_open_group_is_best, least_is_least, least_left,
  less_room_leaves_no_more, most_added, open_shares, placed_in, total,
}

part proofs/placing_bounds

// What's unfilled if each pass in turn goes to the open group with the most room. Where there's
// room to spare, that's already the least, and the search ends at once.
pub fn left_if_hasty(offers: [Offer], rooms: [Credits]) -> Credits {
  claim result.units >= least_left(offers, rooms)

  var left = copy rooms
  for at, offer in offers {
    invariant least_left(offers[at..], left) >= least_left(offers, rooms)

    proof an_open_group_is_best(offers[at..], left)
    if open_shares(offer, left).max_by(share => left[share.group]) is some(roomiest) {
      left = after(roomiest, left)
    }
  }

  left.sum()
}

// What would be unfilled even if a pass could be divided among groups. That's what the short groups
// lack once each pass has given all that it can to one pool of their rooms.
pub fn left_if_divided(offers: [Offer], rooms: [Credits]) -> Credits {
  claim result.units <= least_left(offers, rooms)

  is_short = bottleneck.short_groups(offers, rooms)
  pool =
    List<Credits>.filled_by(rooms.size, group => if is_short[group] { rooms[group] } else { 0 })
  var left: Credits = pool.sum()
  spec var given: List<Int> = []
  for at, offer in offers {
    invariant given.size == at and left.units == max(0, total(pool) - given.sum())

    most = most_added(offer, pool)
    left -= min(most, left)
    spec given = given + [most.units]
  }

  proof pooling_leaves_no_more(offers, pool, given)
  proof less_room_leaves_no_more(offers, pool, rooms)
  left
}

// The part of each room that these passes could fill, if each counted in every group that it fits.
pub fn fillable_rooms(offers: [Offer], rooms: [Credits]) -> List<Credits> {
  claim result.size == rooms.size
  claim every group, room in result { room.units == min(rooms[group].units, supply(offers, group)) }

  var filled = List<Credits>.filled(rooms.size, 0)
  for offer in offers {
    for group, edit credits in filled { credits += min(offer[group], rooms[group] - credits) }
  }

  filled
}

pub spec fn supply(offers: [Offer], group: Int) -> Int {
  claim result >= 0

  offers.sum(offer => (offer.get(group) else 0).units)
}
