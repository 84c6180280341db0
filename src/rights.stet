// Which editions a student has a right to, and how one term changes that.
import time { Date }
import ./calendar { Term }
import ./continuity { Attendance, Missed, Rules }
import ./editions { Edition }

// What a student did in one term.
pub data Entry {
  term: Term,
  attendance: Attendance,
  major: Text,
  switch_to: Edition? = none,
  petition: Edition? = none,
}

// Where a continuously enrolled student stands. After a break there is no Standing.
pub data Standing {
  major: Text,
  since: Date,  // The student may use the edition that was in force on this day, or a later one.
  today: Date,  // The first day of the latest term.
  missed: Missed = Missed {},
}

pub type Reason = closed | missed_terms | changed_major | switched

pub fn Standing.holds(self, edition: Edition) -> Bool {
  // An edition of another major, or one that has closed or hasn't opened, is never held.
  claim if result { edition.major == @major and edition.opens <= @today }
  claim if result {
    edition.closes is none or edition.closes is some(day) and @today <= day
  }

  // Nor is one that was replaced before the student's rights began.
  claim if edition.replaced is some(day) and day <= @since { not result }

  // Any other edition is held.
  claim if edition.major == @major and edition.opens <= @today {
    result
      or edition.closes is some(closing) and closing < @today
      or edition.replaced is some(replacing) and replacing <= @since
  }

  edition.major == @major and edition.obstacle(@today, @since) is none
}

pub fn Standing.held(self, editions: [Edition]) -> List<Edition> {
  editions.filter(edition => @holds(edition))
}

// Returns the oldest edition that the student holds, which is the one that binds them.
pub fn Standing.binding(self, editions: [Edition]) -> read Edition? {
  claim (result is none) == editions.all(edition => not @holds(edition))
  claim if result is some(binding) { editions.has(binding) }
  claim if result is some(binding) {
    @holds(binding) and editions.all(other => not @holds(other) or binding.opens <= other.opens)
  }

  var oldest: read Edition? = none
  for edition in editions {
    if not @holds(edition) { continue }
    if oldest is some(older) and older.opens <= edition.opens { continue }
    oldest = edition
  }

  oldest
}

// Returns the standing after one more term. Only an enrollment can begin one or change its major.
// `started` is the day of the student's very first enrollment, whatever breaks came after it.
pub fn advance(standing: Standing?, entry: Entry, started: Date, rules: Rules) -> Standing? {
  // Leave changes nothing but the date and the run of missed terms.
  claim if entry.attendance is :leave and standing is some(before) {
    result is some(after) and after.major == before.major and after.since == before.since
  }

  claim if result is some(after) { after.today == entry.term.starts }

  today = entry.term.starts
  is_enrolled = entry.attendance is :enrolled
  if standing is none and not is_enrolled { return none }

  var next = standing else Standing { major: entry.major, since: today, today }
  next.today = today
  next.missed = try next.missed.after(entry.attendance, entry.term.optional, rules)
  if not is_enrolled { return next }

  if entry.major != next.major and rules.on_major_change is :restart { next.since = today }
  next.major = entry.major
  if entry.switch_to is some(chosen) and next.since < chosen.opens { next.since = chosen.opens }

  // A petition only moves the rights back, and not to editions replaced before the student started.
  if entry.petition is some(granted) { next.since = min(next.since, max(granted.opens, started)) }

  next
}

// Says why the edition was lost in the term that starts on `day`, or returns none if it wasn't.
pub fn why_lost(edition: Edition, before: Standing, after: Standing?, day: Date) -> Reason? {
  if not before.holds(edition) { return none }
  if edition.is_closed(day) { return :closed }
  now = after else return :missed_terms
  if now.holds(edition) { return none }
  if now.major != before.major { :changed_major } else { :switched }
}
