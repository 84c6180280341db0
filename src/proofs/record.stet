// Why records that differ only in their petitions are laid out as terms that differ only in those.
part of record

internal proof fn Record.is_laid_out_alike(
  self,
  plain: Record,
  first: Int,
  entries: [Entry],
  others: [Entry],
  catalog: Catalog,
  term: Str,
) {
  require @has_more_petitions_than(plain, first, catalog)
  require @is_laid_out_as(entries, catalog, term), plain.is_laid_out_as(others, catalog, term)

  spec shared = first - (catalog.calendar.position(entries[0].term.name) else 0)

  claim entitlement.adds_petitions(entries, others, shared)

  prove every name: Text { @status_in(name) == plain.status_in(name) } by {
    @has_lines_alike(plain, first, catalog, name)
  }

  prove entries.size == others.size
  prove every at, entry in entries {
    others[at] == entry or at >= shared and others[at] == Entry { ..entry, petition: none }
  } by {
    prove entry.term == others[at].term
    prove catalog.calendar.position(entry.term.name) == first - shared + at
    @has_lines_alike(plain, first, catalog, entry.term.name)
    @has_majors_alike(plain, first, entries, others, catalog, term, at)
    prove entry.switch_to == others[at].switch_to
    prove others[at].petition == entry.petition or at >= shared and others[at].petition is none
  }
}

proof fn Record.has_majors_alike(
  self,
  plain: Record,
  first: Int,
  entries: [Entry],
  others: [Entry],
  catalog: Catalog,
  term: Str,
  at: Int,
) {
  require @has_more_petitions_than(plain, first, catalog)
  require @is_laid_out_as(entries, catalog, term), plain.is_laid_out_as(others, catalog, term)
  require 0 <= at < entries.size, entries.size == others.size

  claim entries[at].major == others[at].major

  @has_lines_alike(plain, first, catalog, entries[at].term.name)
  if at > 0 {
    @has_majors_alike(plain, first, entries, others, catalog, term, at - 1)
  }
}

proof fn Record.has_lines_alike(self, plain: Record, first: Int, catalog: Catalog, term: Text) {
  require @has_more_petitions_than(plain, first, catalog)

  claim if @line_for(term) is some(line) {
    plain.line_for(term) is some(other) and line.may_become(other, first, catalog)
  } else {
    plain.line_for(term) is none
  }
}
