// Finds the groups that compete for too few credits. This only tells the search where to look for a
// bound, so a wrong answer could make it slow, but couldn't change a placing.
import ./editions { Credits }
import ./offers { Offer, most_added }

// Says of each group whether it's among those that would lack the most credits together, even if a
// pass could be divided among groups. They're the minimum cut of a flow from passes to groups.
pub fn short_groups(offers: [Offer], rooms: [Credits]) -> List<Bool> {
  passes = List.filled_by(offers.size, pass => Size(pass))
  fitting = List.filled_by(rooms.size, group => {
    if rooms[group] == 0 { [] } else { passes.filter(pass => offers[pass][group] > 0) }
  })

  var flow = Flow {
    offers,
    rooms,
    fitting,
    unspent: offers.map(offer => most_added(offer, rooms)),
    sent: List.filled(offers.size * rooms.size, 0),
    is_asked: List.filled(rooms.size, false),
  }

  var is_short = List.filled(rooms.size, false)
  for group, room in rooms {
    var lack = room
    while lack > 0 and not is_short[group] {
      decreases lack.units

      flow.is_asked.copy_from(is_short)
      found = flow.draw(group, lack)
      if found == 0 {
        is_short.copy_from(flow.is_asked)  // None of those had anything to spare.
        break
      }

      lack -= found
    }
  }

  is_short
}

type Flow {
  offers: [Offer],
  rooms: [Credits],
  fitting: [List<Size>],   // The passes that add to each group.
  unspent: List<Credits>,  // What each pass has left to give.
  sent: List<Credits>,     // What each pass gives to each group, by `slot`.
  is_asked: List<Bool>,    // The groups that the present draw has been to.
}

// Brings up to `wanted` more credits to a group, and returns how many. It takes unspent ones first,
// and then those of other groups that can draw as many elsewhere.
fn Flow.draw(edit self, group: Size, wanted: Credits) -> Credits {
  proved require @is_asked.get(group) == false

  claim @unasked() < (old self).unasked()
  claim terminates
  decreases @unasked()

  @is_asked[group] = true
  passes = @fitting[group]
  var lack = wanted
  for pass in passes {
    if @unspent[pass] == 0 { continue }
    taken = min(min(lack, @unspent[pass]), @headroom(pass, group))
    @unspent[pass] -= taken
    @sent[@slot(pass, group)] += taken
    lack -= taken
    if lack == 0 { return wanted }
  }

  for pass in passes {
    invariant @unasked() < (old self).unasked()

    if @headroom(pass, group) == 0 { continue }
    for other in 0..@rooms.size {
      if @sent[@slot(pass, other)] == 0 or @is_asked[other] { continue }
      moved = @draw(other, min(min(lack, @sent[@slot(pass, other)]), @headroom(pass, group)))
      @sent[@slot(pass, other)] -= moved
      @sent[@slot(pass, group)] += moved
      lack -= moved
      if lack == 0 { return wanted }
    }
  }

  wanted - lack
}

// How much more of this pass the group could take.
fn Flow.headroom(self, pass: Size, group: Size) -> Credits {
  min(@offers[pass][group], @rooms[group]) - @sent[@slot(pass, group)]
}

fn Flow.slot(self, pass: Size, group: Size) -> Int { pass * @rooms.size + group }

spec fn Flow.unasked(self) -> Int { @is_asked.count(is_asked => not is_asked) }
