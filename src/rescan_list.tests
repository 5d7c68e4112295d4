import sim
import server/scenarios { CommandResult, run_command, write_file }
import ./main { with_book }

test "a complete set of scans, in any order, needs nothing more" with scenarios {
  with_book("A^2(-A2, A1+1)", () => {
    expect run_command("rescan book -", input: "\u{feff}A1+1v\r\n\r\n A1r \r\nA01v\r\nA1+1r")
      == CommandResult {}
  })
}

test "rescan asks for missing and doubled pages, and warns of strays" with scenarios {
  with_book("A^4(-A3)", () => {
    input = "A1r\nA1v\n\nA2r\nA2r\nA3r\nA3r\nA4r\nA5r\na4v\nspine\u{1b}\n"
    expect run_command("rescan book -", input: input) == CommandResult {
      exit_code: 1,
      stdout: "A2r  2 scans (lines 4, 5)\nA2v  no scan\nA4v  no scan\n",
      stderr: """
        gatherings: line 6: A3r is on a leaf recorded as lost
        gatherings: line 7: A3r is on a leaf recorded as lost
        gatherings: line 9: A5r isn't in the book
        gatherings: line 10: a4v isn't in the book
        gatherings: line 11: spine\u{fffd} isn't a label, such as A1r or A1+1v

        """,
    }
  })
}

test "rescan asks for an inserted leaf's page, and never for a lost leaf's" with scenarios {
  with_book("A^2(A1+1, -A2)\n", () => {
    write_file("scans", "A1r\nA2r\nA1+01v\n")
    expect run_command("rescan book scans") == CommandResult {
      exit_code: 1,
      stdout: "A1v    no scan\nA1+1r  no scan\n",
      stderr: "gatherings: line 2: A2r is on a leaf recorded as lost\n",
    }
  })
}

test "labels that differ only in where a number ends are told apart" with scenarios {
  with_book("A^12(A1+1, -A11) 2A^1(-2A1) Ar^1", () => {
    scanned = [1, 2, 3, 4, 5, 6, 7, 8, 9, 10, 12].map(leaf => "A{leaf}r\nA{leaf}v\n").join("")
    expect run_command("rescan book -", input: scanned) == CommandResult {
      exit_code: 1,
      stdout: "A1+1r  no scan\nA1+1v  no scan\nAr1r   no scan\nAr1v   no scan\n",
    }
  })
}

type Fate = lost | kept
type Copies = Int where 0 <= it <= 2

test "rescan matches a plain model" (fates: [(Fate, Copies, Copies); 6]) with scenarios {
  var notes = "A1+^2", labels = List<Text>(), wanted = List<Text>(), has_stray = false
  for at, name in ["A1", "A1+1", "A1+2", "A2", "B1", "B2"] {
    (fate, fronts, backs) = fates[at]
    if fate == :lost { notes.add(", -{name}") }
    for (label, copies) in [("{name}r", fronts), ("{name}v", backs)] {
      for _ in 0..copies { labels.insert(Sim.below(labels.size + 1), label) }
      if fate == :kept and copies != 1 { wanted.push(label) }
      if fate == :lost and copies > 0 { has_stray = true }
    }
  }

  with_book("A-B^2({notes})", () => {
    outcome = run_command("rescan book -", input: labels.join("\n"))
    expect outcome.stdout.lines().map(line => "{line.cut(' ').0}") == wanted
    expect outcome.stderr.is_empty() == not has_stray
    expect outcome.exit_code == if wanted.is_empty() and not has_stray { 0 } else { 1 }
  })
}
