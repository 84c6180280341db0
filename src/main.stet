// The command that drives the library. Only this module reads files and prints.
import cli
import curriculum { Catalog, Record }
import io
import json
import system

// Decides which edition of the curriculum binds a student, and what old courses now count as.
type Command =
  | check(catalog: cli.File)                              // check a university's catalog
  | advise(catalog: cli.File, record: cli.File, Options)  // advise one student

data Options {
  term: Text,     // the term in which the student is enrolling
  major: Text?,   // also show what changing to this major would cost
  as_json: Bool,  // print JSON in place of text
}

Command is cli.Cli

Options is cli.Cli {
  term as "--term TERM", major as "--major MAJOR", as_json as "--json"
}

// The input was read, but what it says can't be used.
type Refused { message: Text }

fn read_catalog(file: cli.File) -> Catalog {
  source = io.read(file.path())
  Catalog.from_json(source) catch e { fail Refused { message: "{file}: {e}" } }
}

fn read_record(file: cli.File) -> Record {
  source = io.read(file.path())
  Record.from_json(source) catch e { fail Refused { message: "{file}: {e}" } }
}

fn summarize(catalog: Catalog) -> Text {
  terms = catalog.calendar.terms.size.with_noun("term", "terms")
  courses = catalog.courses.size.with_noun("course", "courses")
  editions = catalog.editions.size.with_noun("edition", "editions")
  "The catalog is valid: {terms}, {courses} and {editions}.\n"
}

fn advise(catalog: Catalog, record: Record, options: Options) -> Text {
  given = curriculum.advise(catalog, record, options.term, options.major) catch e {
    fail Refused { message: "{e}" }
  }

  if options.as_json { "{json.encode(given)}\n" } else { curriculum.render(given) }
}

fn run(command: Command) -> Text {
  match command {
    :check(catalog) => summarize(read_catalog(catalog))
    :advise(catalog, record, options) => advise(read_catalog(catalog), read_record(record), options)
  }
}

fn complain(exit_code: u8, message: Str) -> u8 {
  io.report(exit_code, "curriculum: {system.unquoted_line(message)}")
}

fn main() -> u8 {
  command = cli.read<Command>("curriculum") catch e { return cli.report(e) }
  output = run(command) catch e {
    return match e {
      Refused(refused) => complain(1, refused.message)
      io.Error(unreadable) => complain(2, "{unreadable}")
    }
  }

  io.write_stdout(output) catch e { return complain(3, "the output is incomplete: {e}") }

  0
}
