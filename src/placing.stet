// Shares the spare passes out among an edition's groups, so that the most credits count. This has
// the rule on ties, and placing_search.stet finds out how many credits that is.
import ./editions { Credits, Group }
import ./offers {
  Offer, Share, added, after, an_open_group_is_best, least_is_least, least_left, may_go_to,
  open_shares, placed_in, total,
}
import ./placing_search

part proofs/placing

pub data Placing {
  shares: List<Share?>,  // One for each pass.
  rooms: List<Credits>,  // What each group still lacks.
}

pub fn place(offers: [Offer], groups: [Group]) -> Placing {
  claim result.shares.size == offers.size
    and result.rooms == rooms_after(offers.size, offers, groups)
  claim every at, share in result.shares {
    is_share_of(share, offers[at..], rooms_after(at, offers, groups), groups)
  }

  // No other placing leaves fewer credits unfilled.
  claim every other: List<Int> { total(result.rooms) <= left_by(other, offers, groups) } by {
    no_placing_leaves_less(other, offers, groups)
  }

  var shares = List<Share?>(), rooms = groups.map(group => group.credits)
  least = placing_search.find_least(offers, rooms)
  for at in 0..offers.size {
    invariant shares.size == at and rooms == rooms_after(at, offers, groups)

    proof choices_keep_the_least(at, offers, groups)
    share = choose(offers[at..], rooms, groups, least)
    if share is some(chosen) { rooms = after(chosen, rooms) }
    shares.push(share)
  }

  Placing { shares, rooms }
}

// Picks a group for the first pass that lets the later ones leave just `least` unfilled. Of those,
// it's the one that lists the fewest courses, and then the first.
fn choose(offers: [Offer], rooms: [Credits], groups: [Group], least: Credits) -> Share? {
  proved require offers.size > 0 and rooms.size == groups.size
  proved require least.units == least_left(offers, rooms)

  claim is_share_of(result, offers, rooms, groups)

  open = open_shares(offers[0], rooms).sorted_by(share => groups[share.group].courses.size)
  proof an_open_group_is_best(offers, rooms)
  for rank, share in open {
    invariant every earlier in open[..rank] { not may_go_to(earlier.group, offers, rooms) }

    // Some group allows the least, so the last one needs no search.
    if rank == open.size - 1 or placing_search.can_reach(offers[1..], after(share, rooms), least) {
      proof first_in_rank_is_chosen(share, offers, rooms, groups)
      return share
    }
  }

  none
}

// The rules, for the claims. As in offers.stet, a total is in hundredths.

// What the groups would lack if each pass went to the group that `other` gives for it. This is
// worded without the rules below, so that a slip in those can't excuse a poor placing.
pub spec fn left_by(other: [Int], offers: [Offer], groups: [Group]) -> Int {
  range_list(0, groups.size)
    .sum(group => max(0, (groups.get(group)?.credits else 0).units - sent_to(group, other, offers)))
}

spec fn sent_to(group: Int, other: [Int], offers: [Offer]) -> Int {
  range_list(0, offers.size)
    .sum(at => if other.get(at) == group { offered(at, group, offers) } else { 0 })
}

spec fn offered(at: Int, group: Int, offers: [Offer]) -> Int {
  offer = offers.get(at) else return 0
  (offer.get(group) else 0).units
}

// The rooms once the first `count` passes have each gone to the group that's chosen for it.
pub spec fn rooms_after(count: Int, offers: [Offer], groups: [Group]) -> [Credits] {
  claim result.size == groups.size
  decreases count

  if not (0 < count <= offers.size) { return groups.map(group => group.credits) }
  rooms = rooms_after(count - 1, offers, groups)
  placed_in(chosen(offers[count - 1..], rooms, groups) else -1, offers[count - 1], rooms)
}

// Whether the first pass goes to the group that's chosen for it, with all that fits there.
pub spec fn is_share_of(share: Share?, offers: [Offer], rooms: [Credits], groups: [Group]) -> Bool {
  it = share else return chosen(offers, rooms, groups) is none
  offers.size > 0
    and chosen(offers, rooms, groups) is some(group)
    and it.group == group
    and it.credits == added(offers[0], rooms, group)
}

// Of the groups that the first pass may go to, the first of those that list the fewest courses.
pub spec fn chosen(offers: [Offer], rooms: [Credits], groups: [Group]) -> Int? {
  range_list(0, groups.size).find_where(group => is_preferred(group, offers, rooms, groups))
}

spec fn is_preferred(group: Int, offers: [Offer], rooms: [Credits], groups: [Group]) -> Bool {
  groups.get(group) is some(it)
    and may_go_to(group, offers, rooms)
    and every other, rival in groups {
      if may_go_to(other, offers, rooms) { it.courses.size <= rival.courses.size }
    }
}
