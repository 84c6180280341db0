// Shares the spare passes out among an edition's groups, so that the most credits count.
import ./editions { Credits, Group }

// The credits that one pass can bring to each of the groups, which are 0 where it doesn't fit.
pub type Offer = List<Credits>

// Where a pass goes, by the group's position in the edition, and how much of it counts there.
pub data Share { group: Size, credits: Credits }

pub data Placing {
  shares: List<Share?>,  // One for each pass.
  rooms: List<Credits>,  // What each group still lacks.
}

pub fn place(offers: [Offer], groups: [Group]) -> Placing {
  var shares = List<Share?>(), rooms = groups.map(group => group.credits)
  for at, offer in offers {
    share = choose(offer, offers[at + 1..], rooms, groups)
    if share is some(chosen) { rooms = after(chosen, rooms) }
    shares.push(share)
  }

  Placing { shares, rooms }
}

// Picks the group that lets the later passes leave the fewest credits unfilled. Of those that tie,
// it's the one that lists the fewest courses, and then the first.
fn choose(offer: Offer, later: [Offer], rooms: [Credits], groups: [Group]) -> Share? {
  open = open_shares(offer, rooms)
  if open.size <= 1 { return open.first() }
  open.min_by(share => (fewest_left(later, after(share, rooms)), groups[share.group].courses.size))
}

// Lists what the pass would add to each group that it adds anything to.
fn open_shares(offer: Offer, rooms: [Credits]) -> List<Share> {
  List
    .filled_by(rooms.size, group => Share { group, credits: min(offer[group], rooms[group]) })
    .filter(share => share.credits > 0)
}

fn after(share: Share, rooms: [Credits]) -> List<Credits> {
  var left = copy rooms
  left[share.group] -= share.credits
  left
}

// The fewest credits that any placing of these passes leaves unfilled. Their order makes no
// difference to that, so those with no choice are placed first, and stay out of the search.
fn fewest_left(offers: [Offer], rooms: [Credits]) -> Credits {
  var left = copy rooms, shared = List<Offer>()
  for offer in offers {
    match open_shares(offer, left) {
      [] => {}
      [only] => left = after(only, left)
      else => shared.push(offer)
    }
  }

  unfilled = left.sum()
  var search = Search { offers: shared, fewest: unfilled }
  search.explore(0, edit left, unfilled)
  search.fewest
}

// Tries every way to place the passes that might do better than the best so far.
type Search {
  offers: [Offer],
  fewest: Credits,                            // What the best placing so far leaves unfilled.
  tried: Set<(Size, List<Credits>)> = Set(),  // The positions and rooms that have been explored.
}

// With this many passes to go, or fewer, it's quicker to try every way than to rule some out.
const few_passes = 3

// Places the passes from `at` on. `unfilled` is the sum of the rooms, which are left as they were.
// allow(deep-input): it's one level for each pass with a choice, so time runs out before the stack.
fn Search.explore(edit self, at: Size, edit rooms: List<Credits>, unfilled: Credits) {
  claim terminates
  decreases @offers.size - at

  offer = @offers.get(at) else {
    @fewest = min(@fewest, unfilled)
    return
  }

  is_early = @offers.size - at > few_passes
  if is_early and @is_hopeless(at, rooms) { return }

  var has_room = false
  for group, credits in offer {
    added = min(credits, rooms[group])
    if added == 0 { continue }
    has_room = true
    rooms[group] -= added
    @explore(at + 1, edit rooms, unfilled - added)
    rooms[group] += added
  }

  if not has_room { @explore(at + 1, edit rooms, unfilled) }
  if is_early { @tried.add((at, copy rooms)) }
}

fn Search.is_hopeless(self, at: Size, rooms: [Credits]) -> Bool {
  left_if_pooled(@offers[at..], rooms) >= @fewest
    or left_if_reused(@offers[at..], rooms) >= @fewest
    or @tried.has((at, copy rooms))
}

// What would be unfilled if each pass gave all that it could to one pool of all the rooms.
fn left_if_pooled(offers: [Offer], rooms: [Credits]) -> Credits {
  var left: Credits = rooms.sum()
  for offer in offers {
    var most: Credits = 0
    for group, room in rooms { most = max(most, min(offer[group], room)) }
    left -= min(most, left)
  }

  left
}

// What would be unfilled if each pass could count in every group that it fits.
fn left_if_reused(offers: [Offer], rooms: [Credits]) -> Credits {
  var left = copy rooms
  for offer in offers {
    for group, edit room in left { room -= min(offer[group], room) }
  }

  left.sum()
}
