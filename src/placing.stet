// Shares the spare passes out among an edition's groups, so that the most credits count.
import ./editions { Credits, Group }

part proofs/placing

// The credits that one pass can bring to each of the groups, which are 0 where it doesn't fit.
pub type Offer = List<Credits>

// Where a pass goes, by the group's position in the edition, and how much of it counts there.
pub data Share { group: Size, credits: Credits }

pub data Placing {
  shares: List<Share?>,  // One for each pass.
  rooms: List<Credits>,  // What each group still lacks.
}

pub fn place(offers: [Offer], groups: [Group]) -> Placing {
  claim result.shares.size == offers.size
    and result.rooms == rooms_after(offers.size, offers, groups)
  claim every at, share in result.shares {
    is_share_of(share, offers[at..], rooms_after(at, offers, groups), groups)
  }

  // No other placing leaves fewer credits unfilled.
  claim every other: List<Int> { total(result.rooms) <= left_by(other, offers, groups) } by {
    no_placing_leaves_less(other, offers, groups)
  }

  var shares = List<Share?>(), rooms = groups.map(group => group.credits)
  for at in 0..offers.size {
    invariant shares.size == at and rooms == rooms_after(at, offers, groups)

    share = choose(offers[at..], rooms, groups)
    if share is some(chosen) { rooms = after(chosen, rooms) }
    shares.push(share)
  }

  Placing { shares, rooms }
}

// Picks the group for the first pass that lets the later ones leave the fewest credits unfilled. Of
// those that tie, it's the one that lists the fewest courses, and then the first.
fn choose(offers: [Offer], rooms: [Credits], groups: [Group]) -> Share? {
  proved require offers.size > 0 and rooms.size == groups.size

  claim is_share_of(result, offers, rooms, groups)

  later = offers[1..]
  open = open_shares(offers[0], rooms)
  best = if open.size <= 1 {
    open.first()
  } else {
    open.min_by(
      share => (fewest_left(later, after(share, rooms)), groups[share.group].courses.size)
    )
  }

  proof first_in_rank_is_chosen(best, offers, rooms, groups)
  best
}

// Lists what the pass would add to each group that it adds anything to.
fn open_shares(offer: Offer, rooms: [Credits]) -> List<Share> {
  claim every share in result {
    share.credits == added(offer, rooms, share.group) and share.credits > 0
  }

  claim every group in 0..rooms.size {
    if added(offer, rooms, group) > 0 {
      any share in result { share.group == group }
    }
  }

  claim every at, share in result {
    every earlier in result[..at] { earlier.group < share.group }
  }

  List
    .filled_by(rooms.size, group => Share { group, credits: min(offer[group], rooms[group]) })
    .filter(share => share.credits > 0)
}

fn after(share: Share, rooms: [Credits]) -> List<Credits> {
  var left = copy rooms
  left[share.group] -= share.credits
  left
}

// The fewest credits that any placing of these passes leaves unfilled. Their order makes no
// difference to that, so those with no choice are placed first, and stay out of the search.
fn fewest_left(offers: [Offer], rooms: [Credits]) -> Credits {
  claim result.units == least_left(offers, rooms)

  var left = copy rooms, shared = List<Offer>()
  for at, offer in offers {
    invariant least_left(shared + offers[at..], left) == least_left(offers, rooms)

    match open_shares(offer, left) {
      [] => {
        proof no_choice_goes_first(shared, offer, offers[at + 1..], left, -1)
      }
      [only] => {
        proof no_choice_goes_first(shared, offer, offers[at + 1..], left, only.group)
        left = after(only, left)
      }
      else => shared.push(offer)
    }
  }

  unfilled = left.sum()
  var search = Search { offers: shared, fewest: unfilled }
  proof least_is_in_range(shared, left)
  search.explore(0, edit left, unfilled)
  search.fewest
}

// Tries every way to place the passes that might do better than the best so far.
type Search {
  offers: [Offer],
  fewest: Credits,                            // What the best placing so far leaves unfilled.
  tried: Set<(Size, List<Credits>)> = Set(),  // The positions and rooms that have been explored.
}
  claim every state in @tried {
    state.0 <= @offers.size and @fewest.units <= least_left(@offers[state.0..], state.1)
  }

// With this many passes to go, or fewer, it's quicker to try every way than to rule some out.
const few_passes = 3

// Places the passes from `at` on. `unfilled` is the sum of the rooms, which are left as they were.
// allow(deep-input): it's one level for each pass with a choice, so time runs out before the stack.
fn Search.explore(edit self, at: Size, edit rooms: List<Credits>, unfilled: Credits) {
  proved require at <= @offers.size and unfilled.units == total(rooms)

  claim @offers == old @offers and rooms == old rooms
  claim @fewest.units == min((old @fewest).units, least_left(@offers[at..], rooms))
  claim terminates
  decreases @offers.size - at

  offer = @offers.get(at) else {
    @fewest = min(@fewest, unfilled)
    return
  }

  is_early = @offers.size - at > few_passes
  if is_early and @is_hopeless(at, rooms) { return }

  proof an_open_group_is_best(@offers[at..], rooms)

  var has_room = false
  for group, credits in offer {
    invariant has_room == any done in 0..group { added(offer, rooms, done) > 0 }
    invariant @fewest <= old @fewest
    invariant @fewest.units >= min((old @fewest).units, least_left(@offers[at..], rooms))
    invariant every done in 0..group {
      if added(offer, rooms, done) > 0 {
        @fewest.units <= least_left(@offers[at + 1..], placed_in(done, offer, rooms))
      }
    }

    taken = min(credits, rooms[group])
    if taken == 0 { continue }
    has_room = true
    rooms[group] -= taken
    @explore(at + 1, edit rooms, unfilled - taken)
    rooms[group] += taken
  }

  if not has_room { @explore(at + 1, edit rooms, unfilled) }
  if is_early { @tried.add((at, copy rooms)) }
}

fn Search.is_hopeless(self, at: Size, rooms: [Credits]) -> Bool {
  proved require at <= @offers.size

  claim if result { @fewest.units <= least_left(@offers[at..], rooms) }

  left_if_pooled(@offers[at..], rooms) >= @fewest
    or left_if_reused(@offers[at..], rooms) >= @fewest
    or @tried.has((at, copy rooms))
}

// What would be unfilled if each pass gave all that it could to one pool of all the rooms.
fn left_if_pooled(offers: [Offer], rooms: [Credits]) -> Credits {
  claim result.units <= least_left(offers, rooms)

  var left: Credits = rooms.sum()
  spec var given: List<Int> = []
  for at, offer in offers {
    invariant given.size == at and left.units == max(0, total(rooms) - given.sum())

    var most: Credits = 0
    for group, room in rooms {
      invariant every done in 0..group { added(offer, rooms, done) <= most }

      most = max(most, min(offer[group], room))
    }

    left -= min(most, left)
    spec given = given + [most.units]
  }

  proof pooling_leaves_no_more(offers, rooms, given)
  left
}

// What would be unfilled if each pass could count in every group that it fits.
fn left_if_reused(offers: [Offer], rooms: [Credits]) -> Credits {
  claim result.units <= least_left(offers, rooms)

  var left = copy rooms
  for offer in offers {
    for group, edit room in left { room -= min(offer[group], room) }
  }

  proof reuse_leaves_no_more(offers, rooms, left)
  left.sum()
}

// The rules, for the claims. A total is in hundredths, and a group that doesn't exist takes
// nothing.

// What the groups would lack if each pass went to the group that `other` gives for it. This is
// worded without the rules below, so that a slip in those can't excuse a poor placing.
pub spec fn left_by(other: [Int], offers: [Offer], groups: [Group]) -> Int {
  range_list(0, groups.size)
    .sum(group => max(0, (groups.get(group)?.credits else 0).units - sent_to(group, other, offers)))
}

spec fn sent_to(group: Int, other: [Int], offers: [Offer]) -> Int {
  range_list(0, offers.size)
    .sum(at => if other.get(at) == group { offered(at, group, offers) } else { 0 })
}

spec fn offered(at: Int, group: Int, offers: [Offer]) -> Int {
  offer = offers.get(at) else return 0
  (offer.get(group) else 0).units
}

// The rooms once the first `count` passes have each gone to the group that's chosen for it.
pub spec fn rooms_after(count: Int, offers: [Offer], groups: [Group]) -> [Credits] {
  claim result.size == groups.size
  decreases count

  if not (0 < count <= offers.size) { return groups.map(group => group.credits) }
  rooms = rooms_after(count - 1, offers, groups)
  placed_in(chosen(offers[count - 1..], rooms, groups) else -1, offers[count - 1], rooms)
}

// Whether the first pass goes to the group that's chosen for it, with all that fits there.
pub spec fn is_share_of(share: Share?, offers: [Offer], rooms: [Credits], groups: [Group]) -> Bool {
  it = share else return chosen(offers, rooms, groups) is none
  offers.size > 0
    and chosen(offers, rooms, groups) is some(group)
    and it.group == group
    and it.credits == added(offers[0], rooms, group)
}

// Of the groups that the first pass may go to, the first of those that list the fewest courses.
pub spec fn chosen(offers: [Offer], rooms: [Credits], groups: [Group]) -> Int? {
  range_list(0, groups.size).find_where(group => is_preferred(group, offers, rooms, groups))
}

spec fn is_preferred(group: Int, offers: [Offer], rooms: [Credits], groups: [Group]) -> Bool {
  groups.get(group) is some(it)
    and may_go_to(group, offers, rooms)
    and every other, rival in groups {
      if may_go_to(other, offers, rooms) { it.courses.size <= rival.courses.size }
    }
}

// Whether the first pass adds credits to this group, and that still allows the most in the groups.
spec fn may_go_to(group: Int, offers: [Offer], rooms: [Credits]) -> Bool {
  offers.size > 0
    and added(offers[0], rooms, group) > 0
    and least_left(offers[1..], placed_in(group, offers[0], rooms)) == least_left(offers, rooms)
}

// The least that's unfilled, when each pass in turn may go to any group or to none.
spec fn least_left(offers: [Offer], rooms: [Credits]) -> Int {
  least_within(rooms.size, offers, rooms)
}

// The same, if the first pass may go only to a group before `end`, or to none.
spec fn least_within(end: Int, offers: [Offer], rooms: [Credits]) -> Int {
  opaque

  decreases (offers.size, end)

  if offers.is_empty() { return total(rooms) }
  if end <= 0 { return least_within(rooms.size, offers[1..], rooms) }
  in_last = least_within(rooms.size, offers[1..], placed_in(end - 1, offers[0], rooms))
  min(in_last, least_within(end - 1, offers, rooms))
}

spec fn placed_in(group: Int, offer: Offer, rooms: [Credits]) -> [Credits] {
  claim result.size == rooms.size

  if not (0 <= group < rooms.size) { return rooms }
  rooms.with_item_at(group, rooms[group] - added(offer, rooms, group))
}

pub spec fn added(offer: Offer, rooms: [Credits], group: Int) -> Credits {
  min(offer.get(group) else 0, rooms.get(group) else 0)
}

pub spec fn total(rooms: [Credits]) -> Int { rooms.sum(room => room.units) }
