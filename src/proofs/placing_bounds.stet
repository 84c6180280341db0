// Why the bounds hold.
part of placing_bounds

proof fn pooling_leaves_no_more(offers: [Offer], rooms: [Credits], given: [Int]) {
  require given.size == offers.size
  require every at, most in given {
    0 <= most and every group in 0..rooms.size { added(offers[at], rooms, group).units <= most }
  }

  claim max(0, total(rooms) - given.sum()) <= least_left(offers, rooms)
  decreases offers.size

  if offers.size > 0 {
    spec left = placed_in(a_best_group(offers, rooms), offers[0], rooms)
    pooling_leaves_no_more(offers[1..], left, given[1..])
  }
}

// Room that the passes couldn't fill between them is left unfilled, and changes nothing else.
pub proof fn spare_room_is_left(offers: [Offer], rooms: [Credits], less: [Credits]) {
  require less.size == rooms.size
  require every group, room in less {
    room == rooms[group] or supply(offers, group) <= room.units and room <= rooms[group]
  }

  claim least_left(offers, rooms) == least_left(offers, less) + total(rooms) - total(less)
  decreases offers.size

  if offers.size > 0 {
    prove every group in -1..rooms.size {
      least_left(offers[1..], placed_in(group, offers[0], rooms))
        == least_left(offers[1..], placed_in(group, offers[0], less)) + total(rooms) - total(less)
    } by {
      spare_room_is_left(
        offers[1..],
        placed_in(group, offers[0], rooms),
        placed_in(group, offers[0], less),
      )
    }

    least_is_least(offers, rooms, a_best_group(offers, less))
    least_is_least(offers, less, a_best_group(offers, rooms))
  }
}
