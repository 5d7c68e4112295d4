# Gatherings

This program helps a library to scan an old book completely. You give it the *formula* that
describes how the book is put together, and a list of the scans that were made. It tells you which
pages have to be scanned again, and then which image to use for each page of the digital copy.

An old book is made of *sheets* of paper, each folded once. Each half of a sheet is a *leaf*, and
the two halves are *partners*. A leaf has two *pages*, its front and its back. A *gathering* is a
bundle of sheets that are nested inside one another, and is known by its *signature*, such as A. The
gatherings are sewn together to make the book. Over the years some leaves are lost and others are
inserted, and the formula notes both.

The program replaces an older reader of formulas, python/formulas.py, and checks that module's leaf
counts against its own on every run.

Build it with `stet build`, which needs Python 3.11 and a C compiler. That writes tmp/main, and the
folder tmp/main.foreign, which has to stay beside it.

## From a formula to a list of pages

First write the formula in a file. This book has one gathering, A, of four leaves, and its third
leaf is lost.

```console
$ echo 'A^4(-A3)' > book
```

Then list the scans, with a label and an image's name on each line. `A1r` is the front of leaf A1,
and `A1v` is its back. Words in square brackets label an *extra*, which is an image of no page.

```console
$ printf '%s\n' '[front cover] = 1.tif' 'A1r = 2.tif' 'A1v = 3.tif' > scans

$ printf '%s\n' 'A2r = 4.tif' 'A2v = 5.tif' 'A4r = 6.tif' >> scans
```

If an image is bad, add a line that rejects it. `rescan` then lists the pages to scan again. Here
one was rejected and one was missed. It never asks for a lost leaf.

```console
$ echo 'reject 3.tif out of focus' >> scans

$ tmp/main rescan book scans
A1v  rejected (3.tif: out of focus)
A4v  no scan
```

Scan those pages, and add each new image under a new name. The list is complete when `rescan` prints
nothing and exits with 0.

```console
$ printf '%s\n' 'A1v = 7.tif' 'A4v = 8.tif' >> scans

$ tmp/main rescan book scans
```

Now `pages` gives the image for each surviving page in reading order, and then the extras.

```console
$ tmp/main pages book scans
1	A1r	2.tif
2	A1v	7.tif
3	A2r	4.tif
4	A2v	5.tif
5	A4r	6.tif
6	A4v	8.tif
extra	[front cover]	1.tif
```

## The other commands

`count` counts each gathering's leaves. `draw` shows which leaves share a sheet, and each page's
scans if you give it a list. `tidy` has the Python module write the formula in its standard form,
with runs joined and notes sorted. `insert` adds a leaf, and has its own section below.

```console
$ cat sample/formula.txt
pi^1 A^2 B^4(-B3, B1+1)

$ tmp/main count sample/formula.txt
gathering  original  inserted  lost  surviving
pi                1         0     0          1
A                 2         0     0          2
B                 4         1     1          4
all               7         1     1          7

$ tmp/main draw sample/formula.txt sample/scans.txt
Gathering pi
 ─── pi1  single  front: line 1  back: line 2

Gathering A
┌───── A1  with A2  front: line 3  back: line 4
└───── A2  with A1  front: line 5  back: line 6

Gathering B
┌─────── B1    with B4            front: line 7   back: line 8
│  ───── B1+1  single             front: line 9   back: no scan
│ ┌───── B2    with lost B3       front: line 10  back: 2 scans (lines 11, 12)
│ └····· B3    lost, was with B2
└─────── B4    with B1            front: line 13  back: line 14

$ tmp/main tidy sample/formula.txt
pi^1 A^2 B^4(B1+1, -B3)
```

## Exit codes

| Exit code | Meaning |
|-|-|
| 0 | The command is done. For `rescan` and `pages`, the scans match the book exactly. `draw` exits with 0 even if they don't |
| 1 | `rescan` or `pages` found pages that need rescanning, extras that need retaking, or *strays*, which are lines of the list that are wrong. The whole list is still printed |
| 2 | The command line, a file or the formula is wrong, `insert` can't put a leaf there, or tmp/main.foreign is missing |
| 3 | The Python module disagrees with the command, so no result is printed |
| 4 | The output couldn't be written |
| 101 | The Python process was killed before the formula was checked, so no result is printed |
| 102 | Memory ran out, as it can if a file is too large to hold. The system may kill the command first |

## The shorthand

A formula lists the gatherings in order, separated by spaces or line breaks. A *note*, in
parentheses, records lost or inserted leaves. A *place* is the gap after an original leaf, or the
one at the very front of a gathering.

| Write | For |
|-|-|
| `A^8` | Gathering A, of 8 leaves: four nested sheets, where A1 is joined to A8, A2 to A7, and so on |
| `pi^1` | One leaf by itself. Any other size has to be even |
| `A-2C^8` | A run of gatherings. The alphabet has no J, U or W, and 2A follows Z. Lower case is a separate alphabet |
| `A-C^8(-B3, -C1)` | B3 and C1 are lost. Notes follow the gathering or the run that they're about |
| `A^8(A4+2)` | Two single leaves are inserted after A4, and are named A4+1 and A4+2. `A0+1` goes before A1 |
| `A^8(A4+^2)` | A folded sheet is inserted after A4. `A4+^4` is two nested sheets |
| `A^8(A4+2, -A4+1)` | The first of the inserted leaves is lost |

In a note, `A4+2` is two leaves, though in a loss or a label it's the second one. So single leaves
that lie together take one note. Two notes of single leaves in the same place, such as `A4+1, A4+2`,
are refused unless a folded note for that place stands between them. Losses and notes about other
places don't separate them. A place may have several folded notes, so one that's typed twice still
inserts its sheets twice.

Leaves inserted after the same leaf are numbered in the order of their notes. So if you add a note
by hand ahead of another in the same place, renumber that one's losses and scan labels too. Nothing
warns you if you don't, and they'll then be taken for other leaves. The same goes for raising the
number in a note that's ahead of another.

A signature is made of ASCII letters or stars, as in `A`, `Aa` or `*`, with a number in front from
the second round on.

A book is *impossible*, and its formula is refused, if:

- two gatherings have one signature
- sheets can't make the size of a gathering or of a folded note
- a note is about a leaf that isn't there, or a leaf is recorded as lost twice
- one place has two notes of single leaves, with no folded note for that place between them
- it's over a limit

A gathering may have at most 500 leaves, and a book at most 20000. Original and inserted leaves
count, lost or not. Anything larger is refused at once, by every command and by the old reader.
On a book of 20000 leaves, each command takes under a second, whatever the size of its gatherings,
and even if every page was rejected once and retaken.

## Adding a leaf that turns up

`insert FORMULA LEAF` prints the formula in its standard form, with one more single leaf directly
after LEAF. It changes no file, and says on standard error what to label the leaf's scans with.

```console
$ tmp/main insert sample/formula.txt B1+1
pi^1 A^2 B^4(B1+2, -B3)
gatherings: the new leaf is B1+2
```

**Never write `insert book A1 > book`.** The shell empties the file before the command starts, and
the formula is lost. The same goes for `tidy`. Save to a second file, and replace the first only if
the command succeeded:

```sh
tmp/main insert book A1 > book.new && mv book.new book
```

LEAF is a leaf's name, such as `B4` or `B4+2`, and may be lost. `B0` is the very front of B. The new
leaf shares the note of any single leaves that it lies next to. It's refused if it would be inside
an inserted sheet, or would take the gathering or the book over its limit.

Inserted leaves that lie behind it in the same place are renumbered, so after `insert book B1`, the
old B1+1 is B1+2. Their losses follow them in the printed formula. **Their scans don't,** so relabel
those before you add the new leaf's. A second line on standard error tells you when leaves are
renumbered.

## The list of scans

The list is UTF-8 text with one entry on each line, and `-` reads it from standard input. Lines end
in LF, CR LF or CR, in any mix. A list that has a zero byte anywhere, or begins with a UTF-16
byte-order mark, is refused, so save it as UTF-8. Any other line that isn't UTF-8 is just a stray.

| Write | For |
|-|-|
| `A1r` | A scan of a page. Its label is a leaf's name with `r` for the front or `v` for the back, as in `B2v` or `B1+1r`. With no name, it's a *bare label* |
| `A1r = 0007.tif` | A scan with its image's name. Spaces around `=` are optional |
| `[front cover] = 0001.tif` | An *extra*, which is an image of no page. Its label is some words in square brackets, and extras may share one |
| `reject 0007.tif out of focus` | That image is rejected. The reason is optional |

A name is one word without `=` or control characters, and is compared exactly. In a reason or an
extra's label, spaces at the ends are dropped, and each run of them inside becomes one space.

**Names are never checked against the image files.** So a name that's misspelled or cut short goes
unnoticed, and `1.tif` and `./1.tif` are taken for two images.

### Which scans count

These rules say which scans and extras count, and apply in this order:

1. A line that repeats an earlier line's label and name is ignored, and so is a second rejection of
   a name, apart from the two slips below. A bare label counts each time.
2. A rejected image doesn't count, wherever its rejection stands, so a retake needs a new name. Its
   scans are never strays.
3. If an image has two or more different labels, none of its lines counts, and each is a stray.

A surviving page needs rescanning unless exactly one of its scans counts. A line is also a *stray*
if it can't be read, its page isn't in the book or is on a lost leaf, or it rejects a name that no
scan or extra has. `draw`, `pages` and `rescan` name strays on standard error.

### Rejections that go wrong

A rejection is `reject` in lower case and then a name, in UTF-8. So `Reject 2.tif`, or a reason with
an accent saved in Latin-1, is a stray that "rejects nothing", and its image stays in use.

A scan with no name can't be rejected, by its label or by its line's number. When you retake it,
delete its line, or the page has two scans.

Write one rejection to a line, since a line rejects only its own name. **A list has to end with a
line break before another is joined to it,** or two lines run together. A rejection, even a second
one of a name, is a stray if the name of an image that's still in use:

- is the first word of its reason, as in `reject 1.tif 2.tif`
- directly follows a word of its reason that ends in `reject`, as in
  `reject 1.tif blurredreject 2.tif cropped`

An image is still in use if some scan or extra has exactly that name, and no line rejects it. **Only
these two slips are noticed.** Any other words are just a reason, as in `duplicate of 4.tif`.

### What `pages` prints

`pages` prints three fields, separated by tabs, for each surviving page in reading order: its
number, its label and its image. A scan with no name is given by its line, as in `line 5`, and a
page that `rescan` requests has `needs rescanning`. The extras that count follow, in the order of
their lines.

### Extras that need retaking

An extra's label *needs retaking* if one of its images is rejected and none counts. `draw`, `pages`
and `rescan` name each such label on standard error, after the strays, and the last two exit with 1.
If you don't want the extra, delete its lines, and the rejection of any name that only they had.
**Where extras share a label, one that counts is enough,** so give each its own label if you need
them all.

```console
$ echo 'reject 1.tif glare' >> scans

$ tmp/main rescan book scans
gatherings: [front cover] needs retaking, though an unwanted extra's lines can be deleted
```

## What's proved, and what's only tested

The proofs start from what the formula, LEAF and each line of the scans were read as. These things
are proved:

- **The book.** The new reader accepts every possible book, memory allowing, and no other. The book
  has just the formula's gatherings, in its order, with just the leaves, sheets and losses that it
  gives. A leaf has at most one partner, and is that partner's partner. Each surviving leaf has
  exactly one front and one back, and no two pages have the same label.
- **Inserted leaves.** Adding a note, single or folded, or raising the number in a note of single
  leaves, changes no other leaf's partner, though it may renumber leaves. `insert` refuses a leaf as
  not in the book, inside a sheet or over a limit just when that's so.
- **Which scans count.** Each bare label counts. A named scan or an extra counts once, just when no
  line rejects its image or gives it another label. None is made up.
- **Rescans.** In the list that `rescan` makes, a line begins with a surviving page's label just
  when none of its scans counts, or several do. No line begins with a lost leaf's label.
- **Pages.** `pages` works out one row for each surviving page, and then only extras, leaving out
  none that counts. No row names a rejected image, an image that another row names, or one that the
  list labels otherwise. A row needs rescanning just when `rescan` requests its page.
- **Extras.** A label is found to need retaking just when one of its images is rejected and none
  counts. `rescan` and `pages` never exit with 0 while an extra's label has no image that counts.
- **Line endings.** A list is converted to the same text whether all its lines end in LF, in CR LF
  or in CR, and the endings never decide whether it's taken for UTF-16.
- **The two readers.** A result is printed, or strays are listed, only after both readers have
  counted a file's formula alike, and the result is made from that formula's book. Their comparison
  fails only if the old reader refuses the formula or counts differently.

Nothing is proved of the Python module, so what it writes is checked on every run, and isn't printed
if it's wrong. What `tidy` prints reads back as the same book. What `insert` prints is accepted by
both readers, and has exactly one more leaf, which is single, isn't lost and lies directly after
LEAF. Every other leaf keeps its gathering, its order and its partner, and is lost just if it was.

These things are only tested:

- Opening the right files, and reading the formula, LEAF and the lines. That covers which texts
  aren't formulas, and that reading gives up on size quickly, but only past 20000 gatherings.
- Which lists are taken for UTF-16, mixed line endings, and that the converted text is used.
- The counts of leaves, the order of pages, extras and warnings, line numbers, that every stray is
  named, and that the two slips in a reason are noticed.
- That `insert` does give a formula for a leaf that isn't refused, that the other commands accept
  it, and what it says about labels.
- That each command goes on to print its answer, and how it's written: the rows of `pages`, what
  follows a label in `rescan`, the drawing, the table of counts, the standard form and the messages.
- The rest of the exit codes from 0 to 4, including 0 for a complete list.
- The Python module.
