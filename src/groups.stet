// Which spare passes fit an edition's groups, and how far they fill them.
import ./editions { Course, Credits, Group }
import ./equivalence { Table }
import ./placing { Offer }
import ./record { Pass }

// The group that a pass is placed in, and the credits that count there.
pub data Placement { name: Text, credits: Credits }

// How far a group is filled. Unless it's full, `choices` has the codes of its courses that the
// student's passes don't already give.
pub data Progress { name: Text, credits: Credits, credits_left: Credits, choices: List<Text> }

pub data Filling {
  placements: List<Placement?>,  // One for each spare pass.
  progress: List<Progress>,      // One for each group.
}

// Fills the groups from `spare`, which has the courses of the passes that are spare.
pub fn fill(groups: [Group], spare: [Course], passes: [Pass], equivalences: Table) -> Filling {
  placed = placing.place(offers(spare, groups, equivalences), groups)
  Filling {
    placements: placed.shares.map(share => share.map(it => Placement {
      name: groups[it.group].name,
      credits: it.credits,
    })),
    progress: List.filled_by(
      groups.size,
      at => progress_of(groups[at], placed.rooms[at], passes, equivalences),
    ),
  }
}

fn progress_of(
  group: Group,
  credits_left: Credits,
  passes: [Pass],
  equivalences: Table,
) -> Progress {
  choices = if credits_left == 0 { [] } else { not_given(group.courses, passes, equivalences) }
  Progress { name: group.name, credits: group.credits, credits_left, choices }
}

fn not_given(courses: [Course], passes: [Pass], equivalences: Table) -> List<Text> {
  given = equivalences.given_by(passes.map(pass => pass.course.code))
  courses.filter(course => not given.has(course.code)).map(course => course.code)
}

// Says what each spare pass can bring to each group.
fn offers(spare: [Course], groups: [Group], equivalences: Table) -> List<Offer> {
  by_group = groups.map(group => credits_brought(spare, group, equivalences))
  List.filled_by(spare.size, at => by_group.map(brought => brought[at]))
}

// A pass brings its own credits, but no more than the group's courses that pick it are worth. They
// pick by any chain of rows, whatever the edition requires.
fn credits_brought(spare: [Course], group: Group, equivalences: Table) -> List<Credits> {
  picks = equivalences.carry(
    spare.map(course => course.code),
    wanted: group.courses.map(course => course.code),
    required: [],
  )

  var brought = List<Credits>.filled(spare.size, 0)
  for course in group.courses {
    picked = picks.get(course.code) else continue
    for at, pass in spare {
      if picked.has(at) {
        brought[at] += min(course.credits, pass.credits - brought[at])
      }
    }
  }

  brought
}
