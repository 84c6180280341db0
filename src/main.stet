// The command that drives the library. Only this module reads files and prints.
import cli
import io
import system
import ./catalog { Catalog }

// Decides which edition of the curriculum binds a student, and what old courses now count as.
type Command =
  | check(catalog: cli.File)  // check a university's catalog

Command is cli.Cli

// A file was read, but what it says can't be used.
type Refused { message: Text }

fn read_catalog(file: cli.File) -> Catalog {
  source = io.read(file.path())
  Catalog.from_json(source) catch e { fail Refused { message: "{file}: {e}" } }
}

fn run(command: Command) -> Text {
  match command {
    :check(file) => {
      catalog = read_catalog(file)
      terms = catalog.calendar.terms.size.with_noun("term", "terms")
      courses = catalog.courses.size.with_noun("course", "courses")
      editions = catalog.editions.size.with_noun("edition", "editions")
      "The catalog is valid: {terms}, {courses} and {editions}.\n"
    }
  }
}

fn complain(exit_code: u8, message: Str) -> u8 {
  io.report(exit_code, "curriculum: {system.unquoted_line(message)}")
}

fn main() -> u8 {
  command = cli.read<Command>("curriculum") catch e { return cli.report(e) }
  output = run(command) catch e {
    return match e {
      Refused(refused) => complain(1, refused.message)
      io.Error(unreadable) => complain(2, "{unreadable}")
    }
  }

  io.with_stdout(add => add(output)) catch e { return complain(3, "the output is incomplete: {e}") }

  0
}
