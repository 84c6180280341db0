import random
import ./editions { Amount }

test "a group is short only if no other group can make way for it" {
  expect short_groups([[3, 3], [0, 3]], [3, 3]) == [false, false]
  expect short_groups([[3, 3, 0], [0, 0, 3], [0, 0, 3]], [3, 3, 3]) == [true, true, false]
  expect short_groups([], [3, 0]) == [true, false]
}

// What the chosen groups lack, if each pass is divided among them and no others.
fn lack_of(is_chosen: [Bool], offers: [Offer], rooms: [Credits]) -> Amount {
  chosen = List.filled_by(rooms.size, group => group).filter(group => is_chosen[group])
  chosen.sum(group => rooms[group]) - offers.sum(offer => {
    min(most_added(offer, rooms), chosen.sum(group => min(offer[group], rooms[group])))
  })
}

test "no other set of groups lacks more than the short ones" (seed: u64, others: [Bool; 5]) {
  var rng = random.new(seed)
  rooms = List.filled_by(5, _ => Credits(Amount(rng.below(10))))
  offers: List<Offer> = List.filled_by(rng.below(10), _ => {
    rooms.map(_ => Credits(Amount(if rng.below(2) == 0 { 0 } else { rng.below(6) })))
  })

  expect lack_of(others, offers, rooms) <= lack_of(short_groups(offers, rooms), offers, rooms)
}
