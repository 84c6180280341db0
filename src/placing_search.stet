// Searches the placings of passes in groups, for the least that they can leave unfilled.
import ./editions { Credits }
import ./offers {
  Offer, a_best_group, added, after, an_open_group_is_best, least_is_in_range, least_is_least,
  least_left, less_room_leaves_no_more, open_shares, most_added, placed_in,
}
import ./placing_bounds { fillable_rooms, left_if_divided, left_if_hasty, spare_room_is_left }

part proofs/placing_search

// The fewest credits that any placing of these passes leaves unfilled.
pub fn find_least(offers: [Offer], rooms: [Credits]) -> Credits {
  claim result.units == least_left(offers, rooms)

  proof least_is_in_range(offers, rooms)
  search_below(offers, rooms, limit: rooms.sum())
}

// Whether the best placing of these passes leaves just `least` unfilled.
pub fn can_reach(offers: [Offer], rooms: [Credits], least: Credits) -> Bool {
  claim result == (least_left(offers, rooms) == least.units)

  // A search that finds nothing below its limit returns that limit, so `least` itself won't do as
  // one. Credits come in hundredths, which makes this the tightest limit that's above it.
  search_below(offers, rooms, limit: least + 0.01) == least
}

// The fewest credits that any placing of these passes leaves unfilled, or `limit` if that's less.
// Their order makes no difference to that, so those with no choice are placed first, and stay out
// of the search.
fn search_below(offers: [Offer], rooms: [Credits], limit: Credits) -> Credits {
  claim result.units == min(limit.units, least_left(offers, rooms))

  var left = copy rooms, shared = List<Offer>()
  for at, offer in offers {
    invariant least_left(shared + offers[at..], left) == least_left(offers, rooms)

    match open_shares(offer, left) {
      [] => {
        // It adds to no group now, and the rooms only get smaller.
        proof no_choice_goes_first(shared, offer, offers[at + 1..], left, -1)
      }
      [only] => {
        proof no_choice_goes_first(shared, offer, offers[at + 1..], left, only.group)
        left = after(only, left)
      }
      else => shared.push(offer)
    }
  }

  ordered = in_search_order(shared, left)
  proof no_order_leaves_more(ordered, shared, left)
  proof no_order_leaves_more(shared, ordered, left)
  var search = Search { offers: ordered }
  search.place_from(0, left, min(limit, left_if_hasty(ordered, left)))
}

// Takes the passes group by group, each time those of the group that has the fewest still to come,
// and the largest first. Placings that differ only in finished groups can then share a search.
fn in_search_order(offers: [Offer], rooms: [Credits]) -> List<Offer> {
  claim is_permutation(result, offers)

  var ordered = List<Offer>(), rest = offers.sorted_by(offer => -most_added(offer, rooms).units)
  while rarest_group(rest, rooms) is some(group) {
    invariant is_permutation(ordered + rest, offers)

    ordered.append(rest.filter(offer => offer[group] > 0))
    rest = rest.filter(offer => not (offer[group] > 0))
  }

  ordered + rest
}

// Of the groups that any of these passes adds to, the one with the fewest such passes.
fn rarest_group(offers: [Offer], rooms: [Credits]) -> Int? {
  List
    .filled_by(rooms.size, group => (offers.count(offer => offer[group] > 0), group))
    .filter(((count, group)) => count > 0 and rooms[group] > 0)
    .min()
    .map(((_, group)) => group)
}

// Tries every way to place the passes that might leave less than a limit.
type Search {
  offers: [Offer],
  // No placing leaves less than this, from each position and rooms that have been explored.
  floors: Map<(Size, List<Credits>), Credits> = Map(),
}
  claim every state, floor in @floors {
    state.0 <= @offers.size and floor.units <= least_left(@offers[state.0..], state.1)
  }

// Places the passes from `at` on. Room that they can't fill is set aside, so that placings which
// differ only in that are explored once.
// allow(deep-input): it's one level for each pass with a choice, so time runs out before the stack.
fn Search.place_from(edit self, at: Size, rooms: [Credits], limit: Credits) -> Credits {
  proved require at <= @offers.size

  claim @offers == old @offers
  claim result.units == min(limit.units, least_left(@offers[at..], rooms))
  claim terminates
  decreases (@offers.size - at, 1)

  fillable = fillable_rooms(@offers[at..], rooms)
  proof spare_room_is_left(@offers[at..], rooms, fillable)
  proof least_is_in_range(@offers[at..], fillable)
  lost: Credits = rooms.sum() - fillable.sum()
  if lost >= limit { return limit }
  lost + @explore(at, fillable, limit - lost)
}

fn Search.explore(edit self, at: Size, rooms: [Credits], limit: Credits) -> Credits {
  proved require at <= @offers.size

  claim @offers == old @offers
  claim result.units == min(limit.units, least_left(@offers[at..], rooms))
  claim terminates
  decreases (@offers.size - at, 0)

  offer = @offers.get(at) else return min(limit, rooms.sum())
  state = (at, copy rooms)
  floor = @floors.get(state) else left_if_divided(@offers[at..], rooms)
  if floor >= limit { return limit }

  // A good placing is found soonest by trying first where the pass adds the most, and then where
  // it's needed the most.
  open = open_shares(offer, rooms)
    .sorted_by(share => (-share.credits.units, times_filled(share.group, @offers[at..], rooms)))
  proof an_open_group_is_best(@offers[at..], rooms)
  var fewest = if open.is_empty() { @place_from(at + 1, rooms, limit) } else { limit }
  for tried, share in open {
    invariant min(limit.units, least_left(@offers[at..], rooms)) <= fewest.units and fewest <= limit
    invariant every done in open[..tried] {
      fewest.units <= least_left(@offers[at + 1..], placed_in(done.group, offer, rooms))
    }

    fewest = @place_from(at + 1, after(share, rooms), fewest)
    if fewest == floor { break }
  }

  @floors[state] = fewest
  fewest
}

// How many times over these passes could fill an open group.
fn times_filled(group: Size, offers: [Offer], rooms: [Credits]) -> F64 {
  offers.sum(offer => F64(offer[group].units)) / F64(rooms[group].units)
}
