// Shares the spare passes out among an edition's groups, so that the most credits count.
import ./bottleneck
import ./editions { Credits, Group }

part proofs/placing

// The credits that one pass can bring to each of the groups, which are 0 where it doesn't fit.
pub type Offer = List<Credits>

// Where a pass goes, by the group's position in the edition, and how much of it counts there.
pub data Share { group: Size, credits: Credits }

pub data Placing {
  shares: List<Share?>,  // One for each pass.
  rooms: List<Credits>,  // What each group still lacks.
}

pub fn place(offers: [Offer], groups: [Group]) -> Placing {
  claim result.shares.size == offers.size
    and result.rooms == rooms_after(offers.size, offers, groups)
  claim every at, share in result.shares {
    is_share_of(share, offers[at..], rooms_after(at, offers, groups), groups)
  }

  // No other placing leaves fewer credits unfilled.
  claim every other: List<Int> { total(result.rooms) <= left_by(other, offers, groups) } by {
    no_placing_leaves_less(other, offers, groups)
  }

  var shares = List<Share?>(), rooms = groups.map(group => group.credits)
  least = fewest_left(offers, rooms, limit: rooms.sum())
  proof least_is_in_range(offers, rooms)
  for at in 0..offers.size {
    invariant shares.size == at and rooms == rooms_after(at, offers, groups)

    proof choices_keep_the_least(at, offers, groups)
    share = choose(offers[at..], rooms, groups, least)
    if share is some(chosen) { rooms = after(chosen, rooms) }
    shares.push(share)
  }

  Placing { shares, rooms }
}

// Picks a group for the first pass that lets the later ones leave just `least` unfilled. Of those,
// it's the one that lists the fewest courses, and then the first.
fn choose(offers: [Offer], rooms: [Credits], groups: [Group], least: Credits) -> Share? {
  proved require offers.size > 0 and rooms.size == groups.size
  proved require least.units == least_left(offers, rooms)

  claim is_share_of(result, offers, rooms, groups)

  open = open_shares(offers[0], rooms).sorted_by(share => groups[share.group].courses.size)
  proof an_open_group_is_best(offers, rooms)
  for rank, share in open {
    invariant every earlier in open[..rank] { not may_go_to(earlier.group, offers, rooms) }

    // Some group allows the least, so the last one needs no search.
    if rank == open.size - 1
        or fewest_left(offers[1..], after(share, rooms), limit: least + 0.01) == least {
      proof first_in_rank_is_chosen(share, offers, rooms, groups)
      return share
    }
  }

  none
}

// Lists what the pass would add to each group that it adds anything to.
fn open_shares(offer: Offer, rooms: [Credits]) -> List<Share> {
  claim every share in result {
    share.credits == added(offer, rooms, share.group) and share.credits > 0
  }

  claim every group in 0..rooms.size {
    if added(offer, rooms, group) > 0 {
      any share in result { share.group == group }
    }
  }

  claim every at, share in result {
    every earlier in result[..at] { earlier.group < share.group }
  }

  List
    .filled_by(rooms.size, group => Share { group, credits: min(offer[group], rooms[group]) })
    .filter(share => share.credits > 0)
}

fn after(share: Share, rooms: [Credits]) -> List<Credits> {
  var left = copy rooms
  left[share.group] -= share.credits
  left
}

// The fewest credits that any placing of these passes leaves unfilled, or `limit` if that's less.
// Their order makes no difference to that, so those with no choice are placed first, and stay out
// of the search.
fn fewest_left(offers: [Offer], rooms: [Credits], limit: Credits) -> Credits {
  claim result.units == min(limit.units, least_left(offers, rooms))

  var left = copy rooms, shared = List<Offer>()
  for at, offer in offers {
    invariant least_left(shared + offers[at..], left) == least_left(offers, rooms)

    match open_shares(offer, left) {
      [] => {
        // It adds to no group now, and the rooms only get smaller.
        proof no_choice_goes_first(shared, offer, offers[at + 1..], left, -1)
      }
      [only] => {
        proof no_choice_goes_first(shared, offer, offers[at + 1..], left, only.group)
        left = after(only, left)
      }
      else => shared.push(offer)
    }
  }

  ordered = in_search_order(shared, left)
  proof no_order_leaves_more(ordered, shared, left)
  proof no_order_leaves_more(shared, ordered, left)
  var search = Search { offers: ordered }
  search.fewest_left(0, left, min(limit, left_if_hasty(ordered, left)))
}

// What's unfilled if each pass in turn goes to the open group with the most room. Where there's
// room to spare, that's already the least, and the search ends at once.
fn left_if_hasty(offers: [Offer], rooms: [Credits]) -> Credits {
  claim result.units >= least_left(offers, rooms)

  var left = copy rooms
  for at, offer in offers {
    invariant least_left(offers[at..], left) >= least_left(offers, rooms)

    proof an_open_group_is_best(offers[at..], left)
    if open_shares(offer, left).max_by(share => left[share.group]) is some(roomiest) {
      left = after(roomiest, left)
    }
  }

  left.sum()
}

// Takes the passes group by group, each time those of the group that has the fewest still to come,
// and the largest first. Placings that differ only in finished groups can then share a search.
fn in_search_order(offers: [Offer], rooms: [Credits]) -> List<Offer> {
  claim is_permutation(result, offers)

  var ordered = List<Offer>(), rest = offers.sorted_by(offer => -most_added(offer, rooms).units)
  while rarest_group(rest, rooms) is some(group) {
    invariant is_permutation(ordered + rest, offers)

    ordered.append(rest.filter(offer => offer[group] > 0))
    rest = rest.filter(offer => not (offer[group] > 0))
  }

  ordered + rest
}

// Of the groups that any of these passes adds to, the one with the fewest such passes.
fn rarest_group(offers: [Offer], rooms: [Credits]) -> Int? {
  List
    .filled_by(rooms.size, group => (offers.count(offer => offer[group] > 0), group))
    .filter(((count, group)) => count > 0 and rooms[group] > 0)
    .min()
    .map(((_, group)) => group)
}

// Tries every way to place the passes that might leave less than a limit.
type Search {
  offers: [Offer],
  // No placing leaves less than this, from each position and rooms that have been explored.
  floors: Map<(Size, List<Credits>), Credits> = Map(),
}
  claim every state, floor in @floors {
    state.0 <= @offers.size and floor.units <= least_left(@offers[state.0..], state.1)
  }

// Places the passes from `at` on. Room that they can't fill is set aside, so that placings which
// differ only in that are explored once.
// allow(deep-input): it's one level for each pass with a choice, so time runs out before the stack.
fn Search.fewest_left(edit self, at: Size, rooms: [Credits], limit: Credits) -> Credits {
  proved require at <= @offers.size

  claim @offers == old @offers
  claim result.units == min(limit.units, least_left(@offers[at..], rooms))
  claim terminates
  decreases (@offers.size - at, 1)

  fillable = fillable_rooms(@offers[at..], rooms)
  proof spare_room_is_left(@offers[at..], rooms, fillable)
  proof least_is_in_range(@offers[at..], fillable)
  lost: Credits = rooms.sum() - fillable.sum()
  if lost >= limit { return limit }
  lost + @explore(at, fillable, limit - lost)
}

fn Search.explore(edit self, at: Size, rooms: [Credits], limit: Credits) -> Credits {
  proved require at <= @offers.size

  claim @offers == old @offers
  claim result.units == min(limit.units, least_left(@offers[at..], rooms))
  claim terminates
  decreases (@offers.size - at, 0)

  offer = @offers.get(at) else return min(limit, rooms.sum())
  state = (at, copy rooms)
  floor = @floors.get(state) else left_if_divided(@offers[at..], rooms)
  if floor >= limit { return limit }

  // A good placing is found soonest by trying first where the pass adds the most, and then where
  // it's needed the most.
  open = open_shares(offer, rooms)
    .sorted_by(share => (-share.credits.units, times_filled(share.group, @offers[at..], rooms)))
  proof an_open_group_is_best(@offers[at..], rooms)
  var fewest = if open.is_empty() { @fewest_left(at + 1, rooms, limit) } else { limit }
  for tried, share in open {
    invariant min(limit.units, least_left(@offers[at..], rooms)) <= fewest.units and fewest <= limit
    invariant every done in open[..tried] {
      fewest.units <= least_left(@offers[at + 1..], placed_in(done.group, offer, rooms))
    }

    fewest = @fewest_left(at + 1, after(share, rooms), fewest)
    if fewest == floor { break }
  }

  @floors[state] = fewest
  fewest
}

// How many times over these passes could fill an open group.
fn times_filled(group: Size, offers: [Offer], rooms: [Credits]) -> F64 {
  offers.sum(offer => F64(offer[group].units)) / F64(rooms[group].units)
}

// The part of each room that these passes could fill, if each counted in every group that it fits.
fn fillable_rooms(offers: [Offer], rooms: [Credits]) -> List<Credits> {
  claim result.size == rooms.size
  claim every group, room in result { room.units == min(rooms[group].units, supply(offers, group)) }

  var filled = List<Credits>.filled(rooms.size, 0)
  for offer in offers {
    for group, edit credits in filled { credits += min(offer[group], rooms[group] - credits) }
  }

  filled
}

// What would be unfilled even if a pass could be divided among groups. That's what the short groups
// lack once each pass has given all that it can to one pool of their rooms.
fn left_if_divided(offers: [Offer], rooms: [Credits]) -> Credits {
  claim result.units <= least_left(offers, rooms)

  is_short = bottleneck.short_groups(offers, rooms)
  pool =
    List<Credits>.filled_by(rooms.size, group => if is_short[group] { rooms[group] } else { 0 })
  var left: Credits = pool.sum()
  spec var given: List<Int> = []
  for at, offer in offers {
    invariant given.size == at and left.units == max(0, total(pool) - given.sum())

    most = most_added(offer, pool)
    left -= min(most, left)
    spec given = given + [most.units]
  }

  proof pooling_leaves_no_more(offers, pool, given)
  proof less_room_leaves_no_more(offers, pool, rooms)
  left
}

// The most that the pass would add to any one group.
pub fn most_added(offer: Offer, rooms: [Credits]) -> Credits {
  claim every group in 0..rooms.size { added(offer, rooms, group) <= result }

  var most: Credits = 0
  for group, room in rooms { most = max(most, min(offer[group], room)) }
  most
}

// The rules, for the claims. A total is in hundredths, and a group that doesn't exist takes
// nothing.

// What the groups would lack if each pass went to the group that `other` gives for it. This is
// worded without the rules below, so that a slip in those can't excuse a poor placing.
pub spec fn left_by(other: [Int], offers: [Offer], groups: [Group]) -> Int {
  range_list(0, groups.size)
    .sum(group => max(0, (groups.get(group)?.credits else 0).units - sent_to(group, other, offers)))
}

spec fn sent_to(group: Int, other: [Int], offers: [Offer]) -> Int {
  range_list(0, offers.size)
    .sum(at => if other.get(at) == group { offered(at, group, offers) } else { 0 })
}

spec fn offered(at: Int, group: Int, offers: [Offer]) -> Int {
  offer = offers.get(at) else return 0
  (offer.get(group) else 0).units
}

// The rooms once the first `count` passes have each gone to the group that's chosen for it.
pub spec fn rooms_after(count: Int, offers: [Offer], groups: [Group]) -> [Credits] {
  claim result.size == groups.size
  decreases count

  if not (0 < count <= offers.size) { return groups.map(group => group.credits) }
  rooms = rooms_after(count - 1, offers, groups)
  placed_in(chosen(offers[count - 1..], rooms, groups) else -1, offers[count - 1], rooms)
}

// Whether the first pass goes to the group that's chosen for it, with all that fits there.
pub spec fn is_share_of(share: Share?, offers: [Offer], rooms: [Credits], groups: [Group]) -> Bool {
  it = share else return chosen(offers, rooms, groups) is none
  offers.size > 0
    and chosen(offers, rooms, groups) is some(group)
    and it.group == group
    and it.credits == added(offers[0], rooms, group)
}

// Of the groups that the first pass may go to, the first of those that list the fewest courses.
pub spec fn chosen(offers: [Offer], rooms: [Credits], groups: [Group]) -> Int? {
  range_list(0, groups.size).find_where(group => is_preferred(group, offers, rooms, groups))
}

spec fn is_preferred(group: Int, offers: [Offer], rooms: [Credits], groups: [Group]) -> Bool {
  groups.get(group) is some(it)
    and may_go_to(group, offers, rooms)
    and every other, rival in groups {
      if may_go_to(other, offers, rooms) { it.courses.size <= rival.courses.size }
    }
}

// Whether the first pass adds credits to this group, and that still allows the most in the groups.
spec fn may_go_to(group: Int, offers: [Offer], rooms: [Credits]) -> Bool {
  offers.size > 0
    and added(offers[0], rooms, group) > 0
    and least_left(offers[1..], placed_in(group, offers[0], rooms)) == least_left(offers, rooms)
}

// The least that's unfilled, when each pass in turn may go to any group or to none.
spec fn least_left(offers: [Offer], rooms: [Credits]) -> Int {
  least_within(rooms.size, offers, rooms)
}

// The same, if the first pass may go only to a group before `end`, or to none.
spec fn least_within(end: Int, offers: [Offer], rooms: [Credits]) -> Int {
  opaque

  decreases (offers.size, end)

  if offers.is_empty() { return total(rooms) }
  if end <= 0 { return least_within(rooms.size, offers[1..], rooms) }
  in_last = least_within(rooms.size, offers[1..], placed_in(end - 1, offers[0], rooms))
  min(in_last, least_within(end - 1, offers, rooms))
}

spec fn placed_in(group: Int, offer: Offer, rooms: [Credits]) -> [Credits] {
  claim result.size == rooms.size

  if not (0 <= group < rooms.size) { return rooms }
  rooms.with_item_at(group, rooms[group] - added(offer, rooms, group))
}

pub spec fn added(offer: Offer, rooms: [Credits], group: Int) -> Credits {
  min(offer.get(group) else 0, rooms.get(group) else 0)
}

pub spec fn total(rooms: [Credits]) -> Int { rooms.sum(room => room.units) }
