// Why what's proved of the passes behind a course carries over to the conversions in an audit.
part of audit

proof fn conversions_are_traced(
  found: Audit,
  edition: Edition,
  passes: [Pass],
  equivalences: Table,
  earned: Earned,
) {
  spec passed = passed_codes(passes)
  spec required = required_codes(edition)

  require equivalences.is_traced(earned, passed, required), found.has_every_pass(passes)
  require found.missing == edition.required.filter(course => not earned.has(course.code))
  require every outcome in found.outcomes {
    if outcome.fate is :converted(conversion) { not conversion.counts_as.is_empty() }
  }

  require every at, outcome in found.outcomes {
    every code: Text {
      outcome.fate.counts_toward(code) == (required.has(code) and helps_earn(at, code, earned))
    }
  }

  claim every course in edition.required {
    found.missing.has(course)
      or equivalences.credits(found.converted_codes(), required, course.code)
  }

  prove every code, behind in earned {
    if required.has(code) {
      equivalences.credits(found.codes_toward(code), required, code)
        and equivalences.credits(found.converted_codes(), required, code)
    }
  } by {
    prove equivalences.are_enough(behind, passed, required, code)
  }

  prove every at, outcome in found.outcomes {
    every code: Text {
      if outcome.fate.counts_toward(code) {
        earned.has(code) and equivalences.has_part_in(at, passed, required, code)
      }
    }
  }
}
