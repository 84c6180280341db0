// A student's record, and the rule on impossible terms. The parts read it and check the rest.
import format
import json { Json }
import ./calendar { Term }
import ./catalog { Catalog }
import ./continuity { Attendance }
import ./editions { Course, Obstacle }
import ./entitlement
import ./rights { Entry }

part record_errors, record_json, record_petitions, transcript, proofs/record

// The terms may come in any order. The student was absent in any term that's left out.
pub data Record { student: Text, terms: List<RecordedTerm> }

// This has no `where`, since breaking one would stop the program that builds it. A term whose
// fields clash is refused when it's read, or when advice is asked for.
pub data RecordedTerm {
  term: Text,
  status: Attendance = :enrolled,
  major: Text? = none,  // Needed for the first enrollment, and for each change.
  switch_to: Text? = none,
  petition: Text? = none,  // An edition of this term's major that a dean has granted.
  passed: List<Text> = [],
}

pub type Clash = activity_while_away | petition_while_away | petition_and_switch

Clash is Shown {
  fn text(self) -> Text {
    match self {
      :activity_while_away => "only an enrolled term can have major, switch_to or passed"
      :petition_while_away => "only an enrolled term can have a petition"
      :petition_and_switch => "a term can't have both switch_to and a petition"
    }
  }
}

fn RecordedTerm.clash(self) -> Clash? {
  if @status is :enrolled {
    return if @switch_to is none or @petition is none { none } else { :petition_and_switch }
  }

  if @major is not none or @switch_to is not none or not @passed.is_empty() {
    return :activity_while_away
  }

  if @petition is none { none } else { :petition_while_away }
}

// Only an enrolled term has anything in it, and it doesn't have both a switch and a petition.
// The claims hold `clash` to this, so neither may call the other.
spec fn RecordedTerm.is_possible(self) -> Bool {
  if @status is :enrolled { return @switch_to is none or @petition is none }
  @major is none and @switch_to is none and @petition is none and @passed.is_empty()
}
