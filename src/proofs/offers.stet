// What follows from the definition of the least that's unfilled.
part of offers

pub proof fn least_is_least(offers: [Offer], rooms: [Credits], group: Int) {
  require offers.size > 0

  claim least_left(offers, rooms) <= least_left(offers[1..], placed_in(group, offers[0], rooms))

  least_is_least_within(rooms.size, offers, rooms, if 0 <= group < rooms.size { group } else { -1 })
}

proof fn least_is_least_within(end: Int, offers: [Offer], rooms: [Credits], group: Int) {
  require offers.size > 0, -1 <= group < end

  claim least_within(end, offers, rooms)
    <= least_left(offers[1..], placed_in(group, offers[0], rooms))
  decreases end

  if group < end - 1 { least_is_least_within(end - 1, offers, rooms, group) }
}

// A group for the first pass that leaves the least, or -1 for none.
pub spec fn a_best_group(offers: [Offer], rooms: [Credits]) -> Int {
  require offers.size > 0

  claim -1 <= result < rooms.size
  claim least_left(offers, rooms) == least_left(offers[1..], placed_in(result, offers[0], rooms))

  a_best_within(rooms.size, offers, rooms)
}

spec fn a_best_within(end: Int, offers: [Offer], rooms: [Credits]) -> Int {
  require offers.size > 0, end >= 0

  claim -1 <= result < end
  claim least_within(end, offers, rooms)
    == least_left(offers[1..], placed_in(result, offers[0], rooms))
  decreases end

  if end == 0 or least_within(end, offers, rooms) != least_within(end - 1, offers, rooms) {
    return end - 1
  }

  a_best_within(end - 1, offers, rooms)
}

pub proof fn least_is_in_range(offers: [Offer], rooms: [Credits]) {
  claim 0 <= least_left(offers, rooms) <= total(rooms)

  if offers.size > 0 {
    least_is_in_range(offers[1..], rooms)
    least_is_in_range(offers[1..], placed_in(a_best_group(offers, rooms), offers[0], rooms))
  }
}

pub proof fn less_room_leaves_no_more(offers: [Offer], less: [Credits], more: [Credits]) {
  require less.size == more.size, every group, room in less { room <= more[group] }

  claim least_left(offers, less) <= least_left(offers, more)

  if offers.size > 0 {
    spec group = a_best_group(offers, more)
    least_is_least(offers, less, group)
    less_room_leaves_no_more(
      offers[1..],
      placed_in(group, offers[0], less),
      placed_in(group, offers[0], more),
    )
  }
}

// A pass that adds to some group never does better by going to none.
pub proof fn an_open_group_is_best(offers: [Offer], rooms: [Credits]) {
  require offers.size > 0

  claim every group in -1..rooms.size {
    least_left(offers, rooms) <= least_left(offers[1..], placed_in(group, offers[0], rooms))
  } by {
    least_is_least(offers, rooms, group)
  }

  claim if any group in 0..rooms.size { added(offers[0], rooms, group) > 0 } {
    any group in 0..rooms.size { may_go_to(group, offers, rooms) }
  } else {
    least_left(offers, rooms) == least_left(offers[1..], rooms)
  }

  spec best = a_best_group(offers, rooms)
  if added(offers[0], rooms, best) == 0 {
    prove every group in 0..rooms.size {
      least_left(offers[1..], placed_in(group, offers[0], rooms)) == least_left(offers, rooms)
    } by {
      less_room_leaves_no_more(offers[1..], placed_in(group, offers[0], rooms), rooms)
    }
  }
}
