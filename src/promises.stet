// Harms that advice never does. They're worded on the record and the catalog alone, so that a slip
// in the finer rules of entitlement.stet can't excuse one.
part of advice

// A term that my record gives as leave never ends my enrollment, and costs me only what closed.
pub proof fn leave_does_no_harm(catalog: Catalog, record: Record, term: Str, other_major: Text?) {
  claim if advise(catalog, record, term, other_major) returns given {
    every line in record.terms {
      every at, step in given.history {
        if line.status is :leave and step.term == line.term {
          (if at > 0 and given.history[at - 1].is_continuous { step.is_continuous })
            and every loss in step.lost { loss.reason is :closed }
        }
      }
    }
  }

  if advise(catalog, record, term, other_major) returns given {
    spec entries = record.transcript(catalog, term).entries
    prove every line in record.terms {
      every at, step in given.history {
        if line.status is :leave and step.term == line.term {
          (if at > 0 and given.history[at - 1].is_continuous { step.is_continuous })
            and every loss in step.lost { loss.reason is :closed }
        }
      }
    } by {
      quiet_term_does_no_harm(given.history, at, entries, catalog.editions, catalog.rules)
    }
  }
}

// An edition that I'm offered has opened and hasn't closed in the term that I asked about.
pub proof fn offers_are_running(catalog: Catalog, record: Record, term: Str, other_major: Text?) {
  claim if advise(catalog, record, term, other_major) returns given {
    every edition in catalog.editions {
      every asked in catalog.calendar.terms {
        if given.offers(edition) and asked.name == term {
          edition.opens <= asked.starts and if edition.closes is some(day) { asked.starts <= day }
        }
      }
    }
  }
}

// If I'm offered an edition, I was enrolled before any newer one of its major opened.
pub proof fn offers_are_not_outdated(
  catalog: Catalog,
  record: Record,
  term: Str,
  other_major: Text?,
) {
  claim if advise(catalog, record, term, other_major) returns given {
    every edition in catalog.editions {
      every newer in catalog.editions {
        if given.offers(edition) and newer.major == edition.major and edition.opens < newer.opens {
          any early in catalog.calendar.terms {
            early.starts < newer.opens
              and (early.name == term or any line in record.terms {
                line.term == early.name and line.status is :enrolled
              })
          }
        }
      }
    }
  }

  if advise(catalog, record, term, other_major) returns given {
    spec entries = record.transcript(catalog, term).entries
    starts_by_enrolling(record, entries, catalog, term)
    prove every edition in catalog.editions {
      if given.offers(edition) {
        not entitlement.was_replaced_by(entries[0].term.starts, edition)
      }
    } by {
      outlasts_the_first_term(edition, entries, catalog.rules)
    }
  }
}

// If my history says that an edition was granted in the term that I asked about, I'm offered it.
pub proof fn grants_are_offered(catalog: Catalog, record: Record, term: Str, other_major: Text?) {
  claim if advise(catalog, record, term, other_major) returns given {
    every edition in catalog.editions {
      if given.history.last()?.petition == edition.name { given.offers(edition) }
    }
  }
}

// No petition costs me an edition, in any major and whatever other petitions I have, or changes my
// history before its term. `plain` is my record less any petitions, none before the term at
// `first`.
pub proof fn petitions_do_no_harm(
  catalog: Catalog,
  record: Record,
  plain: Record,
  first: Int,
  term: Str,
  other_major: Text?,
) {
  require record.has_more_petitions_than(plain, first, catalog)

  claim if advise(catalog, record, term, other_major) returns given
      and advise(catalog, plain, term, other_major) returns otherwise {
    every edition in catalog.editions {
      if otherwise.offers(edition) { given.offers(edition) }
    }
  }

  claim if advise(catalog, record, term, other_major) returns given
      and advise(catalog, plain, term, other_major) returns otherwise {
    given.history.size == otherwise.history.size and every at, step in given.history {
      if catalog.calendar.position(step.term) is some(position) and position < first {
        step == otherwise.history[at]
      }
    }
  }

  if advise(catalog, record, term, other_major) returns given
      and advise(catalog, plain, term, other_major) returns otherwise {
    spec entries = record.transcript(catalog, term).entries
    spec others = plain.transcript(catalog, term).entries
    spec shared = first - (catalog.calendar.position(entries[0].term.name) else 0)
    record.is_laid_out_alike(plain, first, entries, others, catalog, term)
    prove entitlement.adds_petitions(entries, others, shared)
    prove every edition in catalog.editions {
      if otherwise.offers(edition) { given.offers(edition) }
    } by {
      petitions_keep_open(edition, entries, others, shared, catalog.rules)
    }

    prove every at in 0..entries.size {
      if at < shared { given.history[at] == otherwise.history[at] }
    } by {
      if at < shared { prove entries[..=at] == others[..=at] }
    }
  }
}

// Each course that I passed by then appears as often as I passed it, under every edition offered,
// and in my own part of the advice even when no edition binds me.
pub proof fn no_pass_is_lost(catalog: Catalog, record: Record, term: Str, other_major: Text?) {
  claim if advise(catalog, record, term, other_major) returns given {
    every shown in given.lists_of_passes() {
      every line in record.terms {
        if catalog.calendar.position(line.term) is some(at)
            and catalog.calendar.position(term) is some(last)
            and at <= last {
          every code in line.passed {
            times_passed(shown, line.term, code) == line.passed.count_of(code)
          }
        }
      }
    }
  }

  if advise(catalog, record, term, other_major) returns given {
    spec passes = record.transcript(catalog, term).passes
    prove every assessment in given.assessments() { assessment.audit.has_every_pass(passes) }
    prove every assessment in given.assessments() { assessment.passes() == passes }
  }
}
