// Why a record is refused when advice is asked for.
part of record

pub type RecordError =
  | unknown_term(Text)
  | repeated_term(Text)
  | impossible_term(term: Text, clash: Clash)
  | unknown_course(Text)
  | unknown_major(Text)
  | unknown_edition(Text)
  | no_major(term: Text)
  | petition_outside_major(term: Text, edition: Text)
  | cannot_be_granted(term: Text, edition: Text, obstacle: Obstacle)

RecordError is Shown {
  fn text(self) -> Text {
    match self {
      :unknown_term(name) => "the catalog has no term {name}"
      :repeated_term(name) => "the record lists the term {name} twice"
      :impossible_term(name, clash) => "{name}: {clash}"
      :unknown_course(code) => "the catalog has no course {code}"
      :unknown_major(name) => "the catalog has no edition for the major {name}"
      :unknown_edition(name) => "the catalog has no edition {name}"
      :no_major(term) => "the record gives no major for the enrollment in {term}"
      :petition_outside_major(term, name) => "{name}, granted in {term}, isn't of that term's major"
      :cannot_be_granted(term, name, obstacle) => "{name} can't be granted in {term}: {obstacle}"
    }
  }
}
