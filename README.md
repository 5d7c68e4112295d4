# Gatherings

Reads the formula for an old book's gatherings, works out which leaves share a sheet, and lists the
pages that need rescanning, and each page's image. It replaces the reader in python/formulas.py, and
checks that module's leaf counts against its own on every run.

Build it with `stet build`, which needs Python 3.11 and a C compiler. That writes tmp/main, and the
folder tmp/main.foreign, which has to stay beside it.

```console
$ cat sample/formula.txt
pi^1 A^2 B^4(-B3, B1+1)

$ tmp/main count sample/formula.txt
gathering  original  inserted  lost  surviving
pi                1         0     0          1
A                 2         0     0          2
B                 4         1     1          4
all               7         1     1          7

$ tmp/main draw sample/formula.txt sample/scans.txt
Gathering pi
 ─── pi1  single  front: line 1  back: line 2

Gathering A
┌───── A1  with A2  front: line 3  back: line 4
└───── A2  with A1  front: line 5  back: line 6

Gathering B
┌─────── B1    with B4            front: line 7   back: line 8
│  ───── B1+1  single             front: line 9   back: no scan
│ ┌───── B2    with lost B3       front: line 10  back: 2 scans (lines 11, 12)
│ └····· B3    lost, was with B2
└─────── B4    with B1            front: line 13  back: line 14

$ tmp/main rescan sample/formula.txt sample/scans.txt
B1+1v  no scan
B2v    2 scans (lines 11, 12)

$ tmp/main tidy sample/formula.txt
pi^1 A^2 B^4(B1+1, -B3)
```

`draw` also works without scans. `tidy` has the Python module write the formula, with runs joined
and notes sorted.

| Exit code | Meaning |
|-|-|
| 0 | Done. For `rescan` and `pages`, the scans match the book exactly |
| 1 | `rescan` or `pages` found strays, pages that need rescanning, or extras that need retaking. The whole list is still printed |
| 2 | The command line, a file or the formula is wrong, or `insert` can't put a leaf there |
| 3 | The Python module disagrees with the command, so no result is printed |
| 4 | The output couldn't be written |
| 102 | Memory ran out, as it can if a file is too large to hold. The system may kill the command first |

## The shorthand

Gatherings are separated by spaces or line breaks.

| Write | For |
|-|-|
| `A^8` | Gathering A, of 8 leaves: four nested sheets, where A1 is joined to A8, A2 to A7, and so on |
| `pi^1` | One leaf by itself. Any other size has to be even |
| `A-2C^8` | A run of gatherings. The alphabet has no J, U or W, and 2A follows Z. Lower case is a separate alphabet |
| `A-C^8(-B3, -C1)` | B3 and C1 are lost. Notes follow the gathering or the run that they're about |
| `A^8(A4+2)` | Two single leaves are inserted after A4, and are named A4+1 and A4+2. `A0+1` goes before A1 |
| `A^8(A4+^2)` | A folded sheet is inserted after A4. `A4+^4` is two nested sheets |
| `A^8(A4+2, -A4+1)` | The first of the inserted leaves is lost |

In a note, `A4+2` is two leaves, though in a loss or a label it's the second one. So single leaves
that lie together take one note. Two notes of single leaves in the same place, such as `A4+1, A4+2`,
are refused unless a folded note for that place stands between them. Losses and notes about other
places don't separate them. A place may have several folded notes, so one that's typed twice still
inserts its sheets twice.

Leaves inserted after the same leaf are numbered in the order of their notes. So if you add a note
by hand ahead of another in the same place, renumber that one's losses and scan labels too. Nothing
warns you if you don't, and they'll then be taken for other leaves. The same goes for raising the
number in a note that's ahead of another.

A signature is made of ASCII letters or stars, as in `A`, `Aa` or `*`, with a number in front from
the second round on. No two gatherings may have the same one.

A gathering may have at most 500 leaves, and a book at most 20000. Original and inserted leaves
count, lost or not. Anything larger is refused at once, by every command and by the old reader.

### Adding a leaf that turns up

`insert FORMULA LEAF` prints the formula in its standard form, with one more single leaf directly
after LEAF. It changes no file, and says on standard error what to label the leaf's scans with.

```console
$ tmp/main insert sample/formula.txt B1+1
pi^1 A^2 B^4(B1+2, -B3)
gatherings: the new leaf is B1+2
```

**Never write `insert book A1 > book`.** The shell empties the file before the command starts, and
the formula is lost. The same goes for `tidy`. Save to a second file, and replace the first only if
the command succeeded:

```sh
tmp/main insert book A1 > book.new && mv book.new book
```

LEAF is a leaf's name, such as `B4` or `B4+2`, and may be lost. `B0` is the very front of B. The new
leaf shares the note of any single leaves that it lies next to. It's refused if it would be inside
an inserted sheet, or would take the gathering or the book over its limit.

Inserted leaves that lie behind it in the same place are renumbered, so after `insert book B1`, the
old B1+1 is B1+2. Their losses follow them in the printed formula. **Their scans don't,** so relabel
those before you add the new leaf's. `insert` tells you when leaves are renumbered.

## Scans

The list is UTF-8 text with one entry on each line, and `-` reads it from standard input. Lines end
in LF, CR LF or CR, in any mix. A list that has a zero byte anywhere, or begins with a UTF-16
byte-order mark, is refused: save it as UTF-8. Any other line that isn't UTF-8 is just a stray.

| Write | For |
|-|-|
| `A1r` | A scan of a page. Its label is a leaf's name with `r` for the front or `v` for the back, as in `B2v` or `B1+1r` |
| `A1r = 0007.tif` | A scan with its image's name. Spaces around `=` are optional |
| `[front cover] = 0001.tif` | An *extra*, which is an image of no page. Its label is some words in square brackets, and extras may share one |
| `reject 0007.tif out of focus` | That image is rejected. The reason is optional |

A name is one word without `=` or control characters, and is compared exactly. In a reason or an
extra's label, spaces at the ends are dropped, and each run of them inside becomes one space.

These rules say which scans and extras count, and apply in this order:

1. A line that repeats an earlier line's label and name is ignored, and so is a second rejection of
   a name, apart from the two slips below. A bare label counts each time.
2. A rejected image doesn't count, wherever its rejection stands, so a retake needs a new name. Its
   scans are never strays.
3. If an image has two or more different labels, none of its lines counts, and each is a stray.

A surviving page needs rescanning unless exactly one of its scans counts. A line is also a *stray*
if it can't be read, its page isn't in the book or is on a lost leaf, or it rejects a name that no
scan or extra has. `draw`, `pages` and `rescan` name strays on standard error.

A rejection is `reject` in lower case and then a name, in UTF-8. So `Reject 2.tif`, or a reason with
an accent saved in Latin-1, is a stray that "rejects nothing", and its image stays in use.

A scan with no name can't be rejected, by its label or by its line's number. When you retake it,
delete its line, or the page has two scans.

Write one rejection to a line, since a line rejects only its own name. **A list has to end with a
line break before another is joined to it,** or two lines run together. A rejection, even a second
one of a name, is a stray if the name of an image that's still in use:

- is the first word of its reason, as in `reject 1.tif 2.tif`
- directly follows a word of its reason that ends in `reject`, as in
  `reject 1.tif blurredreject 2.tif cropped`

An image is still in use if some scan or extra has exactly that name, and no line rejects it. **Only
these two slips are noticed.** Any other words are just a reason, as in `duplicate of 4.tif`.

### Rejecting, retaking and listing the pages

```console
$ echo 'A^2' > book

$ printf '%s\n' '[front cover] = 1.tif' 'A1r = 2.tif' 'A1v = 3.tif' 'A2r = 4.tif' A2v > scans

$ echo 'reject 3.tif out of focus' >> scans

$ tmp/main rescan book scans
A1v  rejected (3.tif: out of focus)

$ echo 'A1v = 12.tif' >> scans

$ tmp/main rescan book scans

$ tmp/main pages book scans
1	A1r	2.tif
2	A1v	12.tif
3	A2r	4.tif
4	A2v	line 5
extra	[front cover]	1.tif
```

`pages` prints three fields, separated by tabs, for each surviving page in reading order: its number,
its label and its image. A scan with no name is given by its line, and a page that `rescan` requests
has `needs rescanning`. The extras that count follow, in the order of their lines.

An extra's label *needs retaking* if one of its images is rejected and none counts. `draw`, `pages`
and `rescan` name each such label on standard error, after the strays, and the last two exit with 1.
If you don't want the extra, delete its lines, and the rejection of any name that only they had.
**Where extras share a label, one that counts is enough,** so give each its own label if you need
them all.

```console
$ echo 'reject 1.tif glare' >> scans

$ tmp/main rescan book scans
gatherings: [front cover] needs retaking, though an unwanted extra's lines can be deleted
```

## What's proved

The proofs start from what the formula, LEAF and each line of the scans were read as. Reading them is
only tested, and so is that each command goes on to print the answer that it worked out.

**The book.**

- The new reader accepts every possible book, memory allowing, and no other. A book is impossible if:
  - two gatherings have one signature
  - sheets can't make the size of a gathering or of a folded note
  - a note is about a leaf that isn't there, or a leaf is lost twice
  - one place has two notes of single leaves, with no folded note for that place between them
  - it's over a limit
- No accepted book has more than 500 leaves in a gathering, or 20000 in all.
- The book has just the formula's gatherings, in its order. Each has just the leaves that the formula
  gives, and just those recorded as lost are lost.
- A leaf has at most one partner, and is that partner's partner. The first original leaf of a folded
  gathering is joined to the last, and so on inward, whatever is inserted or lost. The leaves of each
  folded note pair up in the same way, and no other leaves are joined.
- Inserting leaves changes no other leaf's partner, whether you add a note, single or folded, or
  raise the number in a note of single leaves. That includes the leaves of inserted sheets, though
  those that come after the note may be renumbered. In an edit by hand, their losses and scans don't
  follow them to the new numbers.
- Each surviving leaf has exactly one front and one back in the list of pages, which has nothing else.

**Adding a leaf.**

- The new formula's book has exactly one more leaf. That leaf is single, isn't lost, and lies
  directly after LEAF.
- Every other leaf keeps its gathering, its order and its partner, and is lost just if it was. It may
  be renumbered, and then its scans need relabeling.
- A leaf is refused as not in the book, inside a sheet or over a limit just when that's so.

The Python module writes the new formula, so the first two are checked on every run. If its text
doesn't read back as the right book, `insert` prints no formula and exits with 3. That you do get a
formula for a leaf that isn't refused is only tested.

**Which scans count.** A line that can't be read is a stray, and rejects nothing.

- Each bare label counts once for each line that has it, and a label with a name is taken once,
  however often it's repeated. None is made up.
- A named scan or an extra counts just when no line rejects its image or gives it another label.
- So in a list with no names, a page has as many scans as there are lines with its label.

**The rescans.** These are about the text of the list that `rescan` makes.

- No two pages have the same label, so a surviving page's label is never a lost page's too.
- Each line of the list begins with the label of a surviving page, and never with a lost leaf's.
- A surviving page's label is on the list just when none of its scans counts, or several do.

**The pages.** These are about the rows that `pages` works out. Writing them out as text, with their
numbers, is only tested.

- No row has a rejected image, and no two rows have the same name.
- A row has an image only if the list gives that image the row's label, and no other label.
- A row needs rescanning just when it's for a page that `rescan` requests.
- Each surviving page has one row, and no other page has any. Only extras follow them, and none that
  counts is left out.

**The extras.**

- A label is found to need retaking just when one of its images is rejected and none counts.
- `rescan` and `pages` never exit with 0 while an extra's label in the list has no image that
  counts. That they do exit with 0 for a complete list is only tested.

**Line endings.** A list is converted to the same text whether all its lines end in LF, in CR LF or
in CR, and the endings never decide whether it's taken for UTF-16. Mixed endings are only tested,
and so is that each command uses the converted text.

**The two readers.** Their counts are compared on every run, since nothing is proved of the Python
module. It's proved that no command gets around that comparison:

- A result is printed, or strays are listed, only after the readers have agreed on the text of
  a file that was read. The result is made from the book that this text gives, and from no other.
- `insert` prints its new formula only after both readers have accepted that very text and agreed on
  it. That the other commands then accept it is only tested.
- The comparison fails only if the old reader refuses the formula or counts differently.

**Also checked on every run:** what `tidy` prints reads back as the same book.

**Also only tested:**

- Input: that each command opens the files it was given, which texts aren't formulas, that reading
  gives up on size only past 20000 gatherings, that a refusal is quick, and which lists are taken for
  UTF-16.
- Answers: the counts of leaves, that every stray is named, the order of pages, extras and
  retakes, line numbers, and the name that `insert` gives for the new leaf and its warning to
  relabel.
- Output: the standard form, what a line of `rescan` says after its label, the drawing, the table of
  counts, the messages and the rest of the exit codes.
- The Python module.

On a book of 20000 leaves, each command takes under a second, whatever the size of its gatherings,
and even if every page was rejected once and retaken.
