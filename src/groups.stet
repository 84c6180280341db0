// Which spare passes fit an edition's groups, and how far they fill them.
import ./editions { Amount, Course, Credits, Group }
import ./equivalence { Table }
import ./offers { Offer, added, total }
import ./placing
import ./record { Pass }

part proofs/groups

// The group that a pass is placed in, and the credits that count there.
pub data Placement { name: Text, credits: Credits }

// How far a group is filled. Unless it's full, `choices` has the codes of its courses that the
// student's passes don't already give.
pub data Progress { name: Text, credits: Credits, credits_left: Credits, choices: List<Text> }

pub data Filling {
  placements: List<Placement?>,  // One for each spare pass.
  progress: List<Progress>,      // One for each group.
}

// Fills the groups from `spare`, which has the courses of the passes that are spare.
pub fn fill(groups: [Group], spare: [Course], passes: [Pass], equivalences: Table) -> Filling {
  claim are_placed(result.placements, offered(spare, groups, equivalences), groups)
  claim shows_progress(
    result.progress,
    offered(spare, groups, equivalences),
    groups,
    passes,
    equivalences,
  )

  placed = placing.place(list_offers(spare, groups, equivalences), groups)
  Filling {
    placements: placed.shares.map(share => share.map(it => Placement {
      name: groups[it.group].name,
      credits: it.credits,
    })),
    progress: List.filled_by(
      groups.size,
      at => progress_of(groups[at], placed.rooms[at], passes, equivalences),
    ),
  }
}

fn progress_of(
  group: Group,
  credits_left: Credits,
  passes: [Pass],
  equivalences: Table,
) -> Progress {
  claim result.is_of(group, passes, equivalences) and result.credits_left == credits_left

  choices = if credits_left == 0 { [] } else { not_given(group.courses, passes, equivalences) }
  Progress { name: group.name, credits: group.credits, credits_left, choices }
}

fn not_given(courses: [Course], passes: [Pass], equivalences: Table) -> List<Text> {
  claim result == still_open(courses, passes, equivalences)

  given = equivalences.given_by(passes.map(pass => pass.course.code))
  courses.filter(course => not given.has(course.code)).map(course => course.code)
}

// Says what each spare pass can bring to each group.
fn list_offers(spare: [Course], groups: [Group], equivalences: Table) -> List<Offer> {
  claim result == offered(spare, groups, equivalences)

  by_group = groups.map(group => credits_brought(spare, group, equivalences))
  List.filled_by(spare.size, at => by_group.map(brought => brought[at]))
}

// A pass brings its own credits, but no more than the group's courses that pick it are worth. They
// pick by any chain of rows, whatever the edition requires.
fn credits_brought(spare: [Course], group: Group, equivalences: Table) -> List<Credits> {
  claim result.size == spare.size
  claim every at, credits in result { credits == brings(at, spare, group, equivalences) }

  picks = equivalences.carry(
    spare.map(course => course.code),
    wanted: group.courses.map(course => course.code),
    required: [],
  )

  var brought = List<Credits>.filled(spare.size, 0)
  for done, course in group.courses {
    invariant every at, credits in brought {
      credits.units == min(
        spare[at].credits.units,
        worth_picking(at, spare, group.courses[..done], equivalences),
      )
    }

    prove every at in 0..spare.size {
      worth_picking(at, spare, group.courses[..done + 1], equivalences)
        == worth_picking(at, spare, group.courses[..done], equivalences)
          + if picks.get(course.code) is some(picked) and picked.has(at) {
            course.credits.units
          } else {
            0
          }
    }

    picked = picks.get(course.code) else continue
    for at, pass in spare {
      invariant every other, credits in brought {
        credits.units == min(
          spare[other].credits.units,
          worth_picking(
            other,
            spare,
            group.courses[..if other < at { done + 1 } else { done }],
            equivalences,
          ),
        )
      }

      if picked.has(at) {
        brought[at] += min(course.credits, pass.credits - brought[at])
      }
    }
  }

  brought
}

// What each spare pass can bring to each group.
pub spec fn offered(spare: [Course], groups: [Group], equivalences: Table) -> [Offer] {
  range_list(0, spare.size).map(at => groups.map(group => brings(at, spare, group, equivalences)))
}

// A pass's own credits, but no more than the group's courses that pick it are worth together.
spec fn brings(at: Int, spare: [Course], group: Group, equivalences: Table) -> Credits {
  pass = spare.get(at) else return 0
  worth = worth_picking(at, spare, group.courses, equivalences)
  if pass.credits.units <= worth { pass.credits } else { Amount.units(worth) }
}

// A course picks the passes that would be spent on it, if no required course stopped a chain.
spec fn worth_picking(at: Int, spare: [Course], courses: [Course], equivalences: Table) -> Int {
  claim result >= 0

  codes = spare.map(course => course.code)
  courses.sum(course => if equivalences.is_spent(at, codes, [], course.code) {
    course.credits.units
  } else {
    0
  })
}

// Whether each spare pass is in the group that's chosen for it, with all that fits there.
pub spec fn are_placed(placements: [Placement?], offers: [Offer], groups: [Group]) -> Bool {
  placements.size == offers.size and every at, placement in placements {
    rooms = placing.rooms_after(at, offers, groups)
    if placing.chosen(offers[at..], rooms, groups) is some(group) {
      placement is some(it)
        and it.name == groups[group].name
        and it.credits == added(offers[at], rooms, group)
    } else {
      placement is none
    }
  }
}

// Whether each group is shown, in order, with what it lacks once the passes are placed.
pub spec fn shows_progress(
  progress: [Progress],
  offers: [Offer],
  groups: [Group],
  passes: [Pass],
  equivalences: Table,
) -> Bool {
  progress.size == groups.size and every at, shown in progress {
    shown.is_of(groups[at], passes, equivalences)
      and shown.credits_left == placing.rooms_after(offers.size, offers, groups)[at]
  }
}

spec fn Progress.is_of(self, group: Group, passes: [Pass], equivalences: Table) -> Bool {
  @name == group.name
    and @credits == group.credits
    and if @credits_left == 0 {
      @choices.is_empty()
    } else {
      @choices == still_open(group.courses, passes, equivalences)
    }
}

spec fn still_open(courses: [Course], passes: [Pass], equivalences: Table) -> [Text] {
  passed = passes.map(pass => pass.course.code)
  courses.filter(course => not equivalences.gives(passed, course.code)).map(course => course.code)
}

// Whether each spare pass has a placement or none, and puts no more in a group than it's worth.
pub spec fn are_within_their_worth(placements: [Placement?], spare: [Course]) -> Bool {
  placements.size == spare.size
    and every at, placement in placements { placed_credits(placement) <= spare[at].credits }
}

pub spec fn placed_credits(placement: Placement?) -> Credits { placement?.credits else 0 }

// The hundredths that a placement puts in the group of this name.
pub spec fn units_in(name: Text, placement: Placement?) -> Int {
  if placement is some(it) and it.name == name { it.credits.units } else { 0 }
}
