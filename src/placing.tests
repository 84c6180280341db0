import random
import ./editions { Amount, Course }

fn group_of(credits: Credits, course_count: Size) -> Group {
  Group { name: "", credits, courses: List.filled(course_count, Course { code: "", credits }) }
}

// Gives each pass's group and credits, as in "0:3.00 -".
fn placed(offers: [Offer], groups: [Group]) -> Text {
  shares = place(offers, groups).shares
  shares.map(share => share.map(it => "{it.group}:{it.credits}") else "-").join(" ")
}

test "a group takes its passes in order, and the last may count in part" {
  expect placed([[3], [0], [3], [3]], [group_of(4.5, 3)]) == "0:3.00 - 0:1.50 -"
  expect place([[3], [0]], [group_of(4.5, 3)]).rooms == [1.5]
}

test "an earlier pass makes way for a later one" {
  groups = [group_of(3, 2), group_of(3, 2)]
  expect placed([[3, 3]], groups) == "0:3.00"
  expect placed([[3, 3], [3, 0]], groups) == "1:3.00 0:3.00"
}

test "a tie goes to the group that lists the fewest courses, and then to the first" {
  expect placed([[3, 3, 3]], [group_of(3, 3), group_of(3, 2), group_of(3, 2)]) == "1:3.00"
}

test "a pass goes to a group that it adds to, even if a later one could fill it alone" {
  expect placed([[3], [6]], [group_of(6, 2)]) == "0:3.00 0:3.00"
}

test "there may be no groups, or no passes" {
  expect placed([[], []], []) == "- -"
  expect place([], [group_of(3, 1)]) == Placing { shares: [], rooms: [3] }
}

// Each of these has too many placings to try them all.
test "many passes that share groups are placed quickly, if they're alike or have room to spare" {
  alike: List<Offer> = List.filled(40, [3, 3])
  expect place(alike, [group_of(61, 2), group_of(59, 2)]).rooms == [1, 0]

  varied: List<Offer> =
    List.filled_by(40, at => List.filled(3, Credits(Amount.units(100 + at * at))))
  expect place(varied, List.filled(3, group_of(999, 2))).shares.all(share => share?.group == 0)
  expect place(varied, List.filled(3, group_of(50, 2))).rooms == [0, 0, 0]
}

// A slow model. It lists every placing, with -1 for no group, and then applies the rule on ties.

fn filled(placing: [Int], offers: [Offer], groups: [Group], group: Int) -> Credits {
  var brought: Credits = 0
  for at, chosen in placing {
    if chosen == group { brought += offers[at][group] }
  }

  min(brought, groups[group].credits)
}

fn model(offers: [Offer], groups: [Group]) -> Placing {
  positions = List.filled_by(groups.size, group => Int(group))
  var placings: List<List<Int>> = [[]]
  for offer in offers {
    options = [-1] + positions.filter(group => offer[group] > 0)
    placings = placings.flat_map(start => options.map(group => start + [group]))
  }

  totals = placings.map(placing => positions.sum(group => filled(placing, offers, groups, group)))
  most = totals.max() else panic("there's always a placing")
  var best = List<List<Int>>(), chosen = List<Int>(), shares = List<Share?>()
  for at, placing in placings {
    if totals[at] == most { best.push(placing) }
  }

  for at in 0..offers.size {
    var share: Share? = none
    for group in positions.sorted_by(position => groups[position].courses.size) {
      added =
        filled(chosen + [group], offers, groups, group) - filled(chosen, offers, groups, group)
      if share is none and added > 0 and best.any(placing => placing[at] == group) {
        share = Share { group, credits: added }
      }
    }

    chosen.push(share.map(it => Int(it.group)) else -1)
    best.retain(placing => placing[at] == chosen[at])
    shares.push(share)
  }

  rooms: List<Credits> =
    positions.map(group => groups[group].credits - filled(chosen, offers, groups, group))
  Placing { shares, rooms }
}

test "the placing is the one that a model finds among all of them" (seed: u64) {
  var rng = random.new(seed)
  groups =
    List.filled_by(1 + rng.below(4), _ => group_of(Amount(1 + rng.below(12)), 1 + rng.below(2)))
  offers: List<Offer> = List.filled_by(rng.below(8), _ => {
    worth = 1 + rng.below(5)
    groups.map(_ => Credits(Amount(if rng.below(5) < 2 { 0 } else { worth - rng.below(2) })))
  })

  expect place(offers, groups) == model(offers, groups)
}
