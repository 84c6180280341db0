// Whether the petitions in a record could have been granted.
part of record

// The terms begin with the student's first enrollment.
fn check_petitions(entries: [Entry]) {
  claim succeeds == entitlement.can_all_be_granted(entries)

  for entry in entries {
    granted = entry.petition else continue
    if granted.obstacle(entry.term.starts, since: entries[0].term.starts) is some(obstacle) {
      fail RecordError.cannot_be_granted(entry.term.name, granted.name, obstacle)
    }
  }
}

// Whether `plain` is this record, less any of its petitions from the calendar's term at `first` on.
internal spec fn Record.has_more_petitions_than(
  self,
  plain: Record,
  first: Int,
  catalog: Catalog,
) -> Bool {
  plain.terms.size == @terms.size
    and every at, line in @terms { line.may_become(plain.terms[at], first, catalog) }
}

spec fn RecordedTerm.may_become(self, plain: RecordedTerm, first: Int, catalog: Catalog) -> Bool {
  is_earlier = catalog.calendar.position(@term) is some(position) and position < first
  plain == self or not is_earlier and plain == RecordedTerm { ..self, petition: none }
}
