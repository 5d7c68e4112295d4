// The command line, the files and the exit codes. The other modules use no files.
import cli
import io
import system
import ./book { Book }
import ./counts
import ./drawing
import ./encoding { byte_order_mark }
import ./formula
import ./gathering { Description }
import ./new_leaf { Refusal }
import ./page_list
import ./rescan_list
import ./scans { Scans }
import ./tidy
import ./warnings

// **Counts first.** No result is printed until the two readers have agreed.
claim before io.write_stdout(_) { counts.check returned _ }

// The two readers are given the same formula.
claim before counts.check(volume, text) { identical(volume, Book.of(formula.read(text))) }

// **The same book.** All that's printed was made from the book that they agreed on, in the file.
claim before io.write_stdout(output) {
  any counts.check(checked, text) returned _ { is_in_file(text) and is_made_from(checked, output) }
}

// So were the warnings about a list of scans.
claim before warnings.list(volume, _) {
  any counts.check(checked, text) returned _ { is_in_file(text) and identical(checked, volume) }
}

// **Every command accepts it.** They've also agreed on the very text that `insert` prints.
claim before io.write_stdout(output) {
  if new_leaf.write called {
    any counts.check(_, text) returned _ { text == output }
  }
}

// There's no other way to print a result. The cli functions print --help.
claim never uses Stdout except [io.write_stdout, cli.read, cli.report]

spec fn is_in_file(text: Str) -> Bool {
  any io.read_text(_, _) returned contents { text == contents.trim_prefix(byte_order_mark) }
}

spec fn is_made_from(checked: Book, output: [u8]) -> Bool {
  (any counts.report(rows) returned made { rows == checked.leaf_counts() and output == made })
    or (any drawing.draw(volume, _) returned made { identical(volume, checked) and output == made })
    or (any rescan_list.write(volume, _) returned made {
      identical(volume, checked) and output == made
    })
    or (any page_list.write(volume, _) returned made {
      identical(volume, checked) and output == made
    })
    or (any new_leaf.write(descriptions, _) returned made {
      identical(Book.of(descriptions), checked) and output == made + "\n"
    })
    or any tidy.rewrite(_, volume) returned made {
      identical(volume, checked) and output == made + "\n"
    }
}

// Reads the formula for a book's gatherings, such as: A-C^8 D^4(-D3, D2+1)
data Options { command: Command }

type Command =
  | count(formula: cli.File)                          // count the leaves of each gathering
  | draw(formula: cli.File, scans: cli.FileOrDash?)   // draw each gathering's sheets
  | insert(formula: cli.File, leaf: cli.AnyText)      // print the formula with a leaf after LEAF
  | pages(formula: cli.File, scans: cli.FileOrDash)   // list each page's image
  | rescan(formula: cli.File, scans: cli.FileOrDash)  // list the pages to scan again
  | tidy(formula: cli.File)                           // print the formula in its standard form

Options is cli.Cli { command as "COMMAND" }

table Trouble  | exit_code: u8 {
  bad_input    | 2
  disagreement | 3
  lost_output  | 4
}

type Failure { trouble: Trouble, message: Text }

fn bad_input(take message: Text) -> Failure { Failure { trouble: :bad_input, message } }

fn disputed(file: cli.File, disagreement: counts.Disagreement) -> Failure {
  Failure { trouble: :disagreement, message: "{file}: {disagreement.message}" }
}

data Reading { descriptions: List<Description>, volume: Book }

fn read_formula(file: cli.File) -> Reading {
  contents = io.read_text(file.path()) catch e { fail bad_input(e.unquoted()) }
  accept(file, contents.trim_prefix(byte_order_mark))
}

// This is all that any command asks of a formula. `file` is only named in messages.
fn accept(file: cli.File, text: Str) -> Reading {
  descriptions = formula.read(text) catch e {
    fail bad_input("{file}:{e.line}:{e.column}: {e.message}")
  }

  volume = Book.of(descriptions) catch e { fail bad_input("{file}: {e.message()}") }
  counts.check(volume, text) catch e { fail disputed(file, e) }
  Reading { descriptions, volume }
}

// A line that isn't UTF-8 is just one more stray, and doesn't spoil the rest of the list.
fn read_scans(file: cli.FileOrDash) -> Scans {
  contents = io.reader_or_stdin(file.path()).read_all() catch e { fail bad_input(e.unquoted()) }
  if encoding.looks_like_utf16(contents) {
    fail bad_input("the list of scans is in UTF-16 or has a zero byte, so save it as UTF-8")
  }

  Scans.read(encoding.with_lf_endings(contents))
}

fn print(text: Str) {
  io.write_stdout(text) catch e {
    fail Failure { trouble: :lost_output, message: "the output is incomplete: {e}" }
  }
}

fn warn(messages: [Text]) {
  for message in messages { io.print_error("gatherings: {message}") }
}

fn print_drawing(volume: Book, scanned: Scans?) {
  print(drawing.draw(volume, scanned))
  if scanned is some(known) { warn(warnings.list(volume, known)) }
}

fn rescan(volume: Book, scanned: Scans) -> u8 {
  claim if succeeds and result == 0 { scanned.has_every_extra() }

  print(rescan_list.write(volume, scanned))
  check_scans(volume, scanned)
}

fn list_pages(volume: Book, scanned: Scans) -> u8 {
  claim if succeeds and result == 0 { scanned.has_every_extra() }

  print(page_list.write(volume, scanned))
  check_scans(volume, scanned)
}

// Names the strays and the extras to retake, and returns the exit code.
fn check_scans(volume: Book, scanned: Scans) -> u8 {
  claim if result == 0 { scanned.has_every_extra() }

  messages = warnings.list(volume, scanned)
  warn(messages)
  if messages.is_empty() and scanned.pages_to_rescan(volume).is_empty() { 0 } else { 1 }
}

fn print_tidied(file: cli.File) {
  reading = read_formula(file)
  written = tidy.rewrite(reading.descriptions, reading.volume) catch e { fail disputed(file, e) }
  print("{written}\n")
}

fn insert_leaf(file: cli.File, leaf: Str) {
  reading = read_formula(file)
  after =
    formula.read_leaf_name(leaf) else fail bad_input("{leaf} isn't a leaf, such as B4 or B4+2")
  written = new_leaf.write(reading.descriptions, after) catch e {
    fail match e {
      Refusal(refusal) => bad_input(refusal.message(after))
      counts.Disagreement(disagreement) => disputed(file, disagreement)
    }
  }

  // The next command has to accept the new formula, so both readers check it as they would a file.
  output = "{written}\n"
  _ = accept(file, output)
  print(output)
  warn(new_leaf.labeling(reading.volume, after))
}

fn run(command: Command) -> u8 {
  match command {
    :count(file) => print(counts.report(read_formula(file).volume.leaf_counts()))
    :draw(file, scans_file) =>
      print_drawing(read_formula(file).volume, scans_file.map(given => read_scans(given)))
    :insert(file, leaf) => insert_leaf(file, leaf.text())
    :pages(file, scans_file) => return list_pages(read_formula(file).volume, read_scans(scans_file))
    :rescan(file, scans_file) => return rescan(read_formula(file).volume, read_scans(scans_file))
    :tidy(file) => print_tidied(file)
  }

  0
}

fn main() -> u8 {
  // **No extra goes missing unnoticed.** Only `draw` may read a list that lacks one, and succeed.
  claim if result == 0 and not drawing.draw called {
    every Scans.read(_) returned scanned { scanned.has_every_extra() }
  }

  options = cli.read<Options>("gatherings") catch e { return cli.report(e) }
  run(options.command) catch failure {
    io.report(failure.trouble.exit_code, "gatherings: {system.unquoted_line(failure.message)}")
  }
}
