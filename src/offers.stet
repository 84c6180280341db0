// What a pass can add to groups that have only so much room, and the least that passes can leave
// unfilled. The rule on ties, the search and its bounds all build on this.
import ./editions { Credits }

part proofs/offers

// The credits that one pass can bring to each of the groups, which are 0 where it doesn't fit.
pub type Offer = List<Credits>

// Where a pass goes, by the group's position in the edition, and how much of it counts there.
pub data Share { group: Size, credits: Credits }

// Lists what the pass would add to each group that it adds anything to.
pub fn open_shares(offer: Offer, rooms: [Credits]) -> List<Share> {
  claim every share in result {
    share.credits == added(offer, rooms, share.group) and share.credits > 0
  }

  claim every group in 0..rooms.size {
    if added(offer, rooms, group) > 0 {
      any share in result { share.group == group }
    }
  }

  claim every at, share in result {
    every earlier in result[..at] { earlier.group < share.group }
  }

  List
    .filled_by(rooms.size, group => Share { group, credits: min(offer[group], rooms[group]) })
    .filter(share => share.credits > 0)
}

pub fn after(share: Share, rooms: [Credits]) -> List<Credits> {
  var left = copy rooms
  left[share.group] -= share.credits
  left
}

// The most that the pass would add to any one group.
pub fn most_added(offer: Offer, rooms: [Credits]) -> Credits {
  claim every group in 0..rooms.size { added(offer, rooms, group) <= result }

  var most: Credits = 0
  for group, room in rooms { most = max(most, min(offer[group], room)) }
  most
}

// The rules, for the claims. A total is in hundredths, and a group that doesn't exist takes
// nothing.

// Whether the first pass adds credits to this group, and that still allows the most in the groups.
pub spec fn may_go_to(group: Int, offers: [Offer], rooms: [Credits]) -> Bool {
  offers.size > 0
    and added(offers[0], rooms, group) > 0
    and least_left(offers[1..], placed_in(group, offers[0], rooms)) == least_left(offers, rooms)
}

// The least that's unfilled, when each pass in turn may go to any group or to none.
pub spec fn least_left(offers: [Offer], rooms: [Credits]) -> Int {
  least_within(rooms.size, offers, rooms)
}

// The same, if the first pass may go only to a group before `end`, or to none.
spec fn least_within(end: Int, offers: [Offer], rooms: [Credits]) -> Int {
  opaque

  decreases (offers.size, end)

  if offers.is_empty() { return total(rooms) }
  if end <= 0 { return least_within(rooms.size, offers[1..], rooms) }
  in_last = least_within(rooms.size, offers[1..], placed_in(end - 1, offers[0], rooms))
  min(in_last, least_within(end - 1, offers, rooms))
}

pub spec fn placed_in(group: Int, offer: Offer, rooms: [Credits]) -> [Credits] {
  claim result.size == rooms.size

  if not (0 <= group < rooms.size) { return rooms }
  rooms.with_item_at(group, rooms[group] - added(offer, rooms, group))
}

pub spec fn added(offer: Offer, rooms: [Credits], group: Int) -> Credits {
  min(offer.get(group) else 0, rooms.get(group) else 0)
}

pub spec fn total(rooms: [Credits]) -> Int { rooms.sum(room => room.units) }
