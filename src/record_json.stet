// A record as JSON. Any record can be written, but one with an impossible term can't be read.
part of record

// Reads a record. An unknown field is refused, since a misspelled one could hide a leave or a pass.
pub fn Record.from_json(source: [u8]) -> Record fails json.Error {
  json.decode_strict<Record>(source)
}

// This goes by way of JsonRecord, so that an error has the path of the term that it's about.
pub Record is Json {
  fn put_to(self, edit out: json.Out, levels: format.Levels) {
    terms = @terms.map(line => JsonTerm(line))
    JsonRecord { student: @student, terms }.put_to(edit out, levels)
  }

  fn get_from<I: format.Reader of json.In>(edit input: I, levels: format.Levels) -> Record? {
    found = try JsonRecord.get_from(edit input, levels)
    Record { student: found.student, terms: found.terms.map(line => line.value) }
  }
}

data JsonRecord is Json { student: Text, terms: List<JsonTerm> }

// A term that's refused as it's read, if its fields clash.
type JsonTerm = distinct RecordedTerm

RecordedTerm is Json

// Each clash's message, in the form that a reader takes. They're constant, since it borrows them.
const clash_rules = Clash.all.map(clash => format.Rule { message: "{clash}", is_own: true })

JsonTerm is Json {
  fn put_to(self, edit out: json.Out, levels: format.Levels) { @value.put_to(edit out, levels) }

  fn get_from<I: format.Reader of json.In>(edit input: I, levels: format.Levels) -> JsonTerm? {
    line = try RecordedTerm.get_from(edit input, levels)
    clash = line.clash() else return JsonTerm(line)
    input.breaks(clash_rules[Int(clash)])
    none
  }
}
