// The command that drives the library. It's the only module that touches files.
import cli
import io
import json { Json }
import system
import ./offices { Office }
import ./parties { Book }
import ./planner { Intake }
import ./refusals { Refusal }
import ./reports
import ./sheets

// Shares passport appointments between routine applicants and urgent travelers.
type Command =
  | new(book: cli.File)  // start an empty book
  // plan a day, and save the book
  | plan(book: cli.File, office: cli.File, intake: cli.File, Options)

Command is cli.Cli

data Options {
  json: Bool,     // print the report as JSON
  dry_run: Bool,  // print the report, and leave the book as it is
}

Options is cli.Cli

data Malformed { file: Text, error: json.Error }

fn read_input<T: Json + Owned>(file: cli.File) -> T {
  contents = io.read(file.path())
  json.decode_strict<T>(contents) catch error { fail Malformed { file: "{file}", error } }
}

// Returns the new book and the report. Both are ready before anything is saved.
fn plan_day(
  file: cli.File,
  saved: [u8],
  office: Office,
  intake: Intake,
  options: Options,
) -> (Book, Text) {
  book = json.decode_saved<Book>(saved) catch error { fail Malformed { file: "{file}", error } }
  planned = planner.plan(book, office, intake)
  report = reports.report(planned)
  (planned.book(), if options.json { json.encode(report) + "\n" } else { sheets.sheet(report) })
}

// Returns what to print.
fn run(command: Command) -> Text {
  match command {
    :new(book) => {
      io.save_new(book.path(), json.encode(Book.empty()))
      ""
    }
    :plan(book, office_file, intake_file, options) => {
      office = read_input<Office>(office_file)
      intake = read_input<Intake>(intake_file)
      if options.dry_run {
        return plan_day(book, io.read(book.path()), office, intake, options).1
      }

      var output = ""
      io.update(book.path(), contents => {
        // Taking a missing book for an empty one would give every confirmed slot out again.
        saved = contents else fail io.error(book.path(), :missing)
        (next, report) = plan_day(book, saved, office, intake, options)
        output = report
        json.encode(next).into_bytes()
      })

      output
    }
  }
}

fn complain(exit_code: u8, message: Str) -> u8 {
  io.report(exit_code, "reserves: {system.unquoted_line(message)}")
}

fn main() -> u8 {
  command = cli.read<Command>("reserves") catch e { return cli.report(e) }
  output = run(command) catch failure {
    return match failure {
      Refusal(refusal) => complain(1, "{refusal}")
      Malformed(malformed) => complain(2, "{malformed.file}: {malformed.error}")
      io.Error(error) => complain(2, "{error}")
    }
  }

  io.write_stdout(output) catch e {
    return complain(3, "the plan was made, but its report was lost: {e}")
  }

  0
}
