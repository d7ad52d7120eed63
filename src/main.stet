// marks check SCHEME
// marks score SCHEME OBSERVATIONS...
//
// The command that drives the library. Only this module reads files or prints.

must only panic explicitly

import cli
import io
import marks { BadNotation, BadObservations, BadScheme, Scheme }
import printf
import system

// Turns an exam marker's observations into marks, under the examiner's scheme.
type Command =
  | check(scheme: cli.File)                          // say whether a scheme can be used
  | score(scheme: cli.File, observations: Students)  // score each student's file of observations

type Students = List<cli.File> where it.size > 0

Command is cli.Cli

const exit_refused: u8 = 1
const exit_unreadable: u8 = 2
const exit_output_lost: u8 = 3

// Why a file couldn't be used.
data Refusal { exit_code: u8, messages: List<Text> }

fn main() -> u8 {
  command = cli.read<Command>("marks") catch e { return cli.report(e) }
  run(command) catch e { io.report(exit_output_lost, "marks: output was lost: {e}") }
}

fn run(command: Command) -> u8 fails io.Error {
  scheme_file = match command {
    :check(file) | :score(file, _) => file
  }

  scheme = load_scheme(scheme_file) catch refusal { return complain(scheme_file, refusal) }
  match command {
    :check(_) => {
      count = scheme.marks.size.with_noun("mark", "marks")
      io.write_stdout("ok: {count}, worth {scheme.available.with_noun("point", "points")}\n")
      0
    }
    :score(_, students) => score_all(scheme, students)
  }
}

// A bad file for one student doesn't hold up the others.
fn score_all(scheme: Scheme, students: [cli.File]) -> u8 fails io.Error {
  var exit_code: u8 = 0, separator = ""
  for file in students {
    sheet = mark_student(scheme, file) catch refusal {
      exit_code = max(exit_code, complain(file, refusal))
      continue
    }

    io.write_stdout("{separator}{printf.replace_control_chars(file.text())}\n{sheet}")
    separator = "\n"
  }

  exit_code
}

fn load_scheme(file: cli.File) -> Scheme fails Refusal {
  Scheme.new(marks.read_marks(read(file))) catch e {
    fail match e {
      Refusal(refusal) => refusal
      BadNotation(bad) => refused(bad.lines)
      BadScheme(bad) => refused(bad.flaws)
    }
  }
}

fn mark_student(scheme: Scheme, file: cli.File) -> Text fails Refusal {
  score = marks.score(scheme, marks.read_observations(read(file))) catch e {
    fail match e {
      Refusal(refusal) => refusal
      BadNotation(bad) => refused(bad.lines)
      BadObservations(bad) => refused(bad.problems)
    }
  }

  marks.mark_sheet(score)
}

fn read(file: cli.File) -> Text fails Refusal {
  io.read_text(file.path()) catch e {
    fail Refusal { exit_code: exit_unreadable, messages: ["{e.reason}"] }
  }
}

fn refused<Reason: Shown>(reasons: [Reason]) -> Refusal {
  Refusal { exit_code: exit_refused, messages: reasons.map(reason => "{reason}") }
}

// Prints each of the refusal's messages on standard error, and returns its exit code.
fn complain(file: cli.File, refusal: Refusal) -> u8 {
  for message in refusal.messages {
    Log.line(system.unquoted_line("marks: {file.text()}: {message}"))
  }

  refusal.exit_code
}
