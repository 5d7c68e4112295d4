// The command line, the files and the exit codes. The other modules use no files.
import cli
import io
import system
import ./book { Book }
import ./counts
import ./formula

// **Counts first.** No result is printed until the two readers have agreed.
claim before io.write_stdout(_) { counts.check returned _ }

// Reads the formula for a book's gatherings, such as: A-C^8 D^4(-D3, D2+1)
data Options { command: Command }

type Command =
  | count(formula: cli.File)  // count the leaves of each gathering

Options is cli.Cli { command as "COMMAND" }

table Trouble  | exit_code: u8 {
  bad_input    | 2
  disagreement | 3
  lost_output  | 4
}

type Failure { trouble: Trouble, message: Text }

fn bad_input(take message: Text) -> Failure { Failure { trouble: :bad_input, message } }

fn read_book(file: cli.File) -> Book {
  contents = io.read_text(file.path()) catch e { fail bad_input(e.unquoted()) }
  text = contents.trim_prefix("\u{feff}")
  descriptions = formula.read(text) catch e {
    fail bad_input("{file}:{e.line}:{e.column}: {e.message}")
  }

  volume = Book.of(descriptions) catch e { fail bad_input("{file}: {e.message()}") }
  counts.check(volume, text) catch e {
    fail Failure { trouble: :disagreement, message: "{file}: {e.message}" }
  }

  volume
}

fn print(text: Str) {
  io.write_stdout(text) catch e {
    fail Failure { trouble: :lost_output, message: "the output is incomplete: {e}" }
  }
}

fn run(command: Command) -> u8 {
  match command {
    :count(file) => print(counts.report(read_book(file).leaf_counts()))
  }

  0
}

fn main() -> u8 {
  options = cli.read<Options>("gatherings") catch e { return cli.report(e) }
  run(options.command) catch failure {
    io.report(failure.trouble.exit_code, "gatherings: {system.unquoted_line(failure.message)}")
  }
}
