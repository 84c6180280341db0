// Why the rule on ties picks a group, and why no placing does better than the one chosen.
part of placing

// Of the groups that the first pass may go to, `best` lists the fewest courses, and is then first.
proof fn first_in_rank_is_chosen(best: Share, offers: [Offer], rooms: [Credits], groups: [Group]) {
  require offers.size > 0, rooms.size == groups.size
  require best.credits == added(offers[0], rooms, best.group), may_go_to(best.group, offers, rooms)
  require every group, rival in groups {
    if may_go_to(group, offers, rooms) {
      (groups[best.group].courses.size, best.group) <= (rival.courses.size, group)
    }
  }

  claim is_share_of(best, offers, rooms, groups)

  prove is_preferred(best.group, offers, rooms, groups)
  prove every earlier in 0..best.group { not is_preferred(earlier, offers, rooms, groups) }
}

pub proof fn no_placing_leaves_less(other: [Int], offers: [Offer], groups: [Group]) {
  spec rooms = rooms_after(0, offers, groups)

  claim total(rooms_after(offers.size, offers, groups)) <= left_by(other, offers, groups)

  choices_keep_the_least(offers.size, offers, groups)
  spec left = range_list(0, groups.size)
    .map(group => max(0, (groups.get(group)?.credits else 0).units - sent_to(group, other, offers)))

  least_is_no_more(0, other, offers, rooms, left)
}

proof fn choices_keep_the_least(count: Int, offers: [Offer], groups: [Group]) {
  require 0 <= count <= offers.size

  claim least_left(offers[count..], rooms_after(count, offers, groups))
    == least_left(offers, rooms_after(0, offers, groups))
  decreases count

  if count > 0 {
    spec rest = offers[count - 1..]
    spec rooms = rooms_after(count - 1, offers, groups)
    choices_keep_the_least(count - 1, offers, groups)
    an_open_group_is_best(rest, rooms)
    prove every group in 0..groups.size {
      if may_go_to(group, rest, rooms) { chosen(rest, rooms, groups) is not none }
    } by {
      one_is_preferred(group, rest, rooms, groups)
    }
  }
}

proof fn one_is_preferred(group: Int, offers: [Offer], rooms: [Credits], groups: [Group]) {
  require 0 <= group < groups.size, may_go_to(group, offers, rooms)

  claim chosen(offers, rooms, groups) is not none
  decreases groups[group].courses.size

  if range_list(0, groups.size).first_where(
    other => may_go_to(other, offers, rooms)
      and groups[other].courses.size < groups[group].courses.size
  ) is some(smaller) {
    one_is_preferred(smaller, offers, rooms, groups)
  } else {
    prove is_preferred(group, offers, rooms, groups)
  }
}

spec fn sent_from(start: Int, group: Int, other: [Int], offers: [Offer]) -> Int {
  range_list(start, offers.size)
    .sum(at => if other.get(at) == group { offered(at, group, offers) } else { 0 })
}

proof fn least_is_no_more(
  start: Int,
  other: [Int],
  offers: [Offer],
  rooms: [Credits],
  left: [Int],
) {
  require 0 <= start <= offers.size, left.size == rooms.size
  require every group, lack in left {
    lack >= max(0, rooms[group].units - sent_from(start, group, other, offers))
  }

  claim least_left(offers[start..], rooms) <= left.sum()
  decreases offers.size - start

  if start < offers.size {
    spec next = other.get(start) else -1

    least_is_least(offers[start..], rooms, next)
    least_is_no_more(start + 1, other, offers, placed_in(next, offers[start], rooms), left)
  }
}
