// The university's terms, in the order in which they start.
import json { Json }
import time { Date }

pub data Term {
  name: Text,
  starts: Date,
  optional: Bool = false,  // Nobody has to attend an optional term, such as a summer session.
}

pub Term is Json

pub type Calendar { pub readonly terms: List<Term>, positions: Map<Text, Size> }
  claim every at, term in @terms {
    every earlier in @terms[..at] { earlier.starts < term.starts }
  }
  // A name finds the term that has it, and no other.
  claim every at, term in @terms { @positions.get(term.name) == at }
  claim every name, at in @positions { at < @terms.size and @terms[at].name == name }

pub type CalendarError = repeated_term(Text) | same_start(Text, Text)

CalendarError is Shown {
  fn text(self) -> Text {
    match self {
      :repeated_term(name) => "the term {name} is listed twice"
      :same_start(first, second) => "the terms {first} and {second} start on the same day"
    }
  }
}

// The terms may come in any order.
internal fn Calendar.new(listed: [Term]) -> Calendar {
  claim if succeeds { is_permutation(result.terms, listed) }

  terms = listed.sorted_by(term => term.starts)
  var positions = Map<Text, Size>()
  for position, term in terms {
    if positions.has(term.name) { fail CalendarError.repeated_term(term.name) }
    if position > 0 and terms[position - 1].starts == term.starts {
      fail CalendarError.same_start(terms[position - 1].name, term.name)
    }

    positions[term.name] = position
  }

  Calendar { terms, positions }
}

// Returns where the term is in `terms`.
pub fn Calendar.position(self, name: Str) -> Size? {
  claim match result {
    some(at) => at < @terms.size and @terms[at].name == name
    none => every term in @terms { term.name != name }
  }

  @positions.get(name)
}
