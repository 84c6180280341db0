// What follows from the rules on groups, for the claims on an audit.
part of groups

// A pass puts no more in a group than it's worth.
pub proof fn stay_within_their_worth(
  placements: [Placement?],
  spare: [Course],
  groups: [Group],
  equivalences: Table,
) {
  require are_placed(placements, offered(spare, groups, equivalences), groups)

  claim are_within_their_worth(placements, spare)
}

// The groups gain just what the passes put in them, all together and one by one.
pub proof fn credits_are_kept(
  count: Int,
  placements: [Placement?],
  offers: [Offer],
  groups: [Group],
) {
  spec rooms = placing.rooms_after(count, offers, groups)

  require are_placed(placements, offers, groups), 0 <= count <= offers.size

  claim total(rooms)
    == groups.sum(group => group.credits.units)
      - placements[..count].sum(placement => placed_credits(placement).units)
  claim if editions.have_own_names(groups) {
    every at, group in groups {
      rooms[at].units
        == group.credits.units
          - placements[..count].sum(placement => units_in(group.name, placement))
    }
  }

  decreases count

  if count > 0 { credits_are_kept(count - 1, placements, offers, groups) }
}

pub proof fn offers_ignore_the_order_of_rows(
  spare: [Course],
  groups: [Group],
  listed: Table,
  shuffled: Table,
) {
  spec codes = spare.map(course => course.code)

  require is_permutation(listed.rows, shuffled.rows)

  claim offered(spare, groups, listed) == offered(spare, groups, shuffled)

  prove every at in 0..spare.size {
    every group in groups {
      brings(at, spare, group, listed) == brings(at, spare, group, shuffled)
    }
  } by {
    prove every course in group.courses {
      listed.is_spent(at, codes, [], course.code) == shuffled.is_spent(at, codes, [], course.code)
    } by {
      equivalence.agree_in_any_order(listed, shuffled, at, codes, [], course.code)
    }
  }
}

pub proof fn progress_ignores_the_order_of_rows(
  progress: [Progress],
  offers: [Offer],
  groups: [Group],
  passes: [Pass],
  listed: Table,
  shuffled: Table,
) {
  spec passed = passes.map(pass => pass.course.code)

  require is_permutation(listed.rows, shuffled.rows)
  require shows_progress(progress, offers, groups, passes, listed)

  claim shows_progress(progress, offers, groups, passes, shuffled)

  prove every group in groups {
    still_open(group.courses, passes, listed) == still_open(group.courses, passes, shuffled)
  } by {
    prove every course in group.courses {
      listed.gives(passed, course.code) == shuffled.gives(passed, course.code)
    } by {
      equivalence.agree_in_any_order(listed, shuffled, 0, passed, [], course.code)
    }

    prove group.courses.filter(course => not listed.gives(passed, course.code))
      == group.courses.filter(course => not shuffled.gives(passed, course.code))
  }
}
