// Why the search's shortcuts lose nothing, and why no placing does better than the one chosen.
part of placing

proof fn least_is_least(offers: [Offer], rooms: [Credits], group: Int) {
  require offers.size > 0

  claim least_left(offers, rooms) <= least_left(offers[1..], placed_in(group, offers[0], rooms))

  least_is_least_within(rooms.size, offers, rooms, if 0 <= group < rooms.size { group } else { -1 })
}

proof fn least_is_least_within(end: Int, offers: [Offer], rooms: [Credits], group: Int) {
  require offers.size > 0, -1 <= group < end

  claim least_within(end, offers, rooms)
    <= least_left(offers[1..], placed_in(group, offers[0], rooms))
  decreases end

  if group < end - 1 { least_is_least_within(end - 1, offers, rooms, group) }
}

// A group for the first pass that leaves the least, or -1 for none.
spec fn a_best_group(offers: [Offer], rooms: [Credits]) -> Int {
  require offers.size > 0

  claim -1 <= result < rooms.size
  claim least_left(offers, rooms) == least_left(offers[1..], placed_in(result, offers[0], rooms))

  a_best_within(rooms.size, offers, rooms)
}

spec fn a_best_within(end: Int, offers: [Offer], rooms: [Credits]) -> Int {
  require offers.size > 0, end >= 0

  claim -1 <= result < end
  claim least_within(end, offers, rooms)
    == least_left(offers[1..], placed_in(result, offers[0], rooms))
  decreases end

  if end == 0 or least_within(end, offers, rooms) != least_within(end - 1, offers, rooms) {
    return end - 1
  }

  a_best_within(end - 1, offers, rooms)
}

proof fn least_is_in_range(offers: [Offer], rooms: [Credits]) {
  claim 0 <= least_left(offers, rooms) <= total(rooms)

  if offers.size > 0 {
    least_is_in_range(offers[1..], rooms)
    least_is_in_range(offers[1..], placed_in(a_best_group(offers, rooms), offers[0], rooms))
  }
}

proof fn less_room_leaves_no_more(offers: [Offer], less: [Credits], more: [Credits]) {
  require less.size == more.size, every group, room in less { room <= more[group] }

  claim least_left(offers, less) <= least_left(offers, more)

  if offers.size > 0 {
    spec group = a_best_group(offers, more)
    least_is_least(offers, less, group)
    less_room_leaves_no_more(
      offers[1..],
      placed_in(group, offers[0], less),
      placed_in(group, offers[0], more),
    )
  }
}

// A pass that adds to some group never does better by going to none.
proof fn an_open_group_is_best(offers: [Offer], rooms: [Credits]) {
  require offers.size > 0

  claim every group in -1..rooms.size {
    least_left(offers, rooms) <= least_left(offers[1..], placed_in(group, offers[0], rooms))
  } by {
    least_is_least(offers, rooms, group)
  }

  claim if any group in 0..rooms.size { added(offers[0], rooms, group) > 0 } {
    any group in 0..rooms.size { may_go_to(group, offers, rooms) }
  } else {
    least_left(offers, rooms) == least_left(offers[1..], rooms)
  }

  spec best = a_best_group(offers, rooms)
  if added(offers[0], rooms, best) == 0 {
    prove every group in 0..rooms.size {
      least_left(offers[1..], placed_in(group, offers[0], rooms)) == least_left(offers, rooms)
    } by {
      less_room_leaves_no_more(offers[1..], placed_in(group, offers[0], rooms), rooms)
    }
  }
}

// A pass that adds to no group but `only` may as well go there before the earlier ones are placed.
proof fn no_choice_goes_first(
  earlier: [Offer],
  offer: Offer,
  later: [Offer],
  rooms: [Credits],
  only: Int,
) {
  spec all = earlier + [offer] + later
  spec rest = earlier + later
  spec left = placed_in(only, offer, rooms)

  require every group in 0..rooms.size { group == only or added(offer, rooms, group) == 0 }

  claim least_left(all, rooms) == least_left(rest, left)

  decreases earlier.size

  if earlier.is_empty() {
    least_is_least(all, rooms, only)
    less_room_leaves_no_more(later, left, placed_in(a_best_group(all, rooms), offer, rooms))
  } else {
    prove every group in -1..rooms.size {
      least_left(all[1..], placed_in(group, earlier[0], rooms))
        == least_left(rest[1..], placed_in(group, earlier[0], left))
    } by {
      no_choice_goes_first(earlier[1..], offer, later, placed_in(group, earlier[0], rooms), only)
    }

    least_is_least(all, rooms, a_best_group(rest, left))
    least_is_least(rest, left, a_best_group(all, rooms))
  }
}

proof fn pooling_leaves_no_more(offers: [Offer], rooms: [Credits], given: [Int]) {
  require given.size == offers.size
  require every at, most in given {
    0 <= most and every group in 0..rooms.size { added(offers[at], rooms, group).units <= most }
  }

  claim max(0, total(rooms) - given.sum()) <= least_left(offers, rooms)
  decreases offers.size

  if offers.size > 0 {
    spec left = placed_in(a_best_group(offers, rooms), offers[0], rooms)
    pooling_leaves_no_more(offers[1..], left, given[1..])
  }
}

spec fn supply(offers: [Offer], group: Int) -> Int {
  claim result >= 0

  offers.sum(offer => (offer.get(group) else 0).units)
}

// Room that the passes couldn't fill between them is left unfilled, and changes nothing else.
proof fn spare_room_is_left(offers: [Offer], rooms: [Credits], less: [Credits]) {
  require less.size == rooms.size
  require every group, room in less {
    room == rooms[group] or supply(offers, group) <= room.units and room <= rooms[group]
  }

  claim least_left(offers, rooms) == least_left(offers, less) + total(rooms) - total(less)
  decreases offers.size

  if offers.size > 0 {
    prove every group in -1..rooms.size {
      least_left(offers[1..], placed_in(group, offers[0], rooms))
        == least_left(offers[1..], placed_in(group, offers[0], less)) + total(rooms) - total(less)
    } by {
      spare_room_is_left(
        offers[1..],
        placed_in(group, offers[0], rooms),
        placed_in(group, offers[0], less),
      )
    }

    least_is_least(offers, rooms, a_best_group(offers, less))
    least_is_least(offers, less, a_best_group(offers, rooms))
  }
}

// Any pass may as well be placed first.
proof fn may_go_first(
  earlier: [Offer],
  offer: Offer,
  later: [Offer],
  rooms: [Credits],
  group: Int,
) {
  spec all = earlier + [offer] + later
  spec rest = earlier + later
  spec left = placed_in(group, offer, rooms)

  claim least_left(all, rooms) <= least_left(rest, left)

  decreases earlier.size

  if earlier.is_empty() {
    least_is_least(all, rooms, group)
  } else {
    spec best = a_best_group(rest, left)
    spec next = placed_in(best, earlier[0], rooms)
    prove placed_in(group, offer, next) == placed_in(best, earlier[0], left)
    may_go_first(earlier[1..], offer, later, next, group)
    least_is_least(all, rooms, best)
  }
}

proof fn no_order_leaves_more(offers: [Offer], shuffled: [Offer], rooms: [Credits]) {
  require is_permutation(offers, shuffled)

  claim least_left(shuffled, rooms) <= least_left(offers, rooms)
  decreases offers.size

  if offers.size > 0 {
    spec at = shuffled.find(offers[0]) else 0
    spec best = a_best_group(offers, rooms)
    may_go_first(shuffled[..at], offers[0], shuffled[at + 1..], rooms, best)
    no_order_leaves_more(
      offers[1..],
      shuffled[..at] + shuffled[at + 1..],
      placed_in(best, offers[0], rooms),
    )
  }
}

// Of the groups that the first pass may go to, `best` lists the fewest courses, and is then first.
proof fn first_in_rank_is_chosen(best: Share, offers: [Offer], rooms: [Credits], groups: [Group]) {
  require offers.size > 0, rooms.size == groups.size
  require best.credits == added(offers[0], rooms, best.group), may_go_to(best.group, offers, rooms)
  require every group, rival in groups {
    if may_go_to(group, offers, rooms) {
      (groups[best.group].courses.size, best.group) <= (rival.courses.size, group)
    }
  }

  claim is_share_of(best, offers, rooms, groups)

  prove is_preferred(best.group, offers, rooms, groups)
  prove every earlier in 0..best.group { not is_preferred(earlier, offers, rooms, groups) }
}

pub proof fn no_placing_leaves_less(other: [Int], offers: [Offer], groups: [Group]) {
  spec rooms = rooms_after(0, offers, groups)

  claim total(rooms_after(offers.size, offers, groups)) <= left_by(other, offers, groups)

  choices_keep_the_least(offers.size, offers, groups)
  spec left = range_list(0, groups.size)
    .map(group => max(0, (groups.get(group)?.credits else 0).units - sent_to(group, other, offers)))

  least_is_no_more(0, other, offers, rooms, left)
}

proof fn choices_keep_the_least(count: Int, offers: [Offer], groups: [Group]) {
  require 0 <= count <= offers.size

  claim least_left(offers[count..], rooms_after(count, offers, groups))
    == least_left(offers, rooms_after(0, offers, groups))
  decreases count

  if count > 0 {
    spec rest = offers[count - 1..]
    spec rooms = rooms_after(count - 1, offers, groups)
    choices_keep_the_least(count - 1, offers, groups)
    an_open_group_is_best(rest, rooms)
    prove every group in 0..groups.size {
      if may_go_to(group, rest, rooms) { chosen(rest, rooms, groups) is not none }
    } by {
      one_is_preferred(group, rest, rooms, groups)
    }
  }
}

proof fn one_is_preferred(group: Int, offers: [Offer], rooms: [Credits], groups: [Group]) {
  require 0 <= group < groups.size, may_go_to(group, offers, rooms)

  claim chosen(offers, rooms, groups) is not none
  decreases groups[group].courses.size

  if range_list(0, groups.size).first_where(
    other => may_go_to(other, offers, rooms)
      and groups[other].courses.size < groups[group].courses.size
  ) is some(smaller) {
    one_is_preferred(smaller, offers, rooms, groups)
  } else {
    prove is_preferred(group, offers, rooms, groups)
  }
}

spec fn sent_from(start: Int, group: Int, other: [Int], offers: [Offer]) -> Int {
  range_list(start, offers.size)
    .sum(at => if other.get(at) == group { offered(at, group, offers) } else { 0 })
}

proof fn least_is_no_more(
  start: Int,
  other: [Int],
  offers: [Offer],
  rooms: [Credits],
  left: [Int],
) {
  require 0 <= start <= offers.size, left.size == rooms.size
  require every group, lack in left {
    lack >= max(0, rooms[group].units - sent_from(start, group, other, offers))
  }

  claim least_left(offers[start..], rooms) <= left.sum()
  decreases offers.size - start

  if start < offers.size {
    spec next = other.get(start) else -1

    least_is_least(offers[start..], rooms, next)
    least_is_no_more(start + 1, other, offers, placed_in(next, offers[start], rooms), left)
  }
}
