// Which spare passes fit an edition's groups.
import ./editions { Course, Credits, Group }
import ./equivalence { Table }
import ./placing { Offer }

// Says what each spare pass can bring to each group.
pub fn offers(spare: [Course], groups: [Group], equivalences: Table) -> List<Offer> {
  by_group = groups.map(group => credits_brought(spare, group, equivalences))
  List.filled_by(spare.size, at => by_group.map(brought => brought[at]))
}

// A pass brings its own credits, but no more than the group's courses that pick it are worth. They
// pick by any chain of rows, whatever the edition requires.
fn credits_brought(spare: [Course], group: Group, equivalences: Table) -> List<Credits> {
  picks = equivalences.carry(
    spare.map(course => course.code),
    wanted: group.courses.map(course => course.code),
    required: [],
  )

  var brought = List<Credits>.filled(spare.size, 0)
  for course in group.courses {
    picked = picks.get(course.code) else continue
    for at, pass in spare {
      if picked.has(at) {
        brought[at] += min(course.credits, pass.credits - brought[at])
      }
    }
  }

  brought
}
