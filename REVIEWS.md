# Reviews

## 2027-01-09, at f97297c, after `insert` was added

**No bug was found.**

### What was tried, on the built program
- 1500 generated books against a separate model, with shuffled notes, runs across rounds, odd
  signatures (`*`, `r`, `reject`), and single, folded and lost leaves in one place. Each went through
  all six commands, with a generated list of scans and four inserts in a row. All the answers matched.
- 6000 of those formulas with a character or two changed. None caused a panic or made the readers
  disagree.
- `insert` at each edge of a note and of a sheet, at both limits, 499 times on its own output, and
  with LEAFs that are malformed, huge or not UTF-8.
- Lists that were doubled, joined, cut short or the program's own output, and names and reasons with
  odd spaces, control characters and text that looks like another kind of line.
- Links, pipes that stall for 70 s, a formula replaced during a run, a full or closed output, and a
  folder with its own `formulas.py` and `re.py`.
- Books at or near 20000 leaves in six shapes, with up to 120000 lines of scans. Each command took
  under 0.3 s. Only `draw` with 40000 scans of one page was slower, at up to 1.2 s and 520 MB of
  output, since it pads every row of that gathering to the longest.

### For the owner to decide
Each of these follows the rules as they're written, but could hurt a user. The worst is first.

1. **After `insert` renumbers a leaf, an old list gives its images to the new leaf.** Take the book
   `A^2(A1+1)`, fully scanned, with `A1+1r = plate-r.tif` and `A1+1v = plate-v.tif`. Run
   `insert book A1`, and use its formula with the same list. `rescan` requests A1+2r and A1+2v, which
   are the plate again. Scan those, and `pages` exits with 0, though the plate is there twice and the
   new leaf was never scanned. README.md says to relabel, and so does `insert`, once. But the ticket
   didn't mention this case, and no later command can notice it. Is that warning enough?

2. **Joining lists can silently lose a rejection.** NOTES.md says that lists can be joined with `cat`.
   For the book `A^1`, let one list be `A1r = 1.tif`, `A1v = 2.tif`, `reject 1.tif blurred`, with no
   line break at its end. Let the next be `reject 2.tif cropped`, `A1r = 3.tif`. Joined, the second
   rejection becomes part of the first one's reason. `pages` gives 2.tif for A1v, and exits with 0
   without a warning. That's so even if the second list begins with a byte-order mark.
   `reject 1.tif 2.tif` likewise rejects only 1.tif. Should a reason that holds an image's name, or a
   byte-order mark, get a warning?

3. **A rejection that can't be read leaves its image in use.** With `Reject 2.tif`, or a reason that
   has an accent saved in Latin-1, `pages` still gives 2.tif, and `rescan` doesn't request its page.
   Both exit with 1 and name the line, but they say that it "isn't a label", and not that an image
   went unrejected. Should the message say so?

4. **`insert book A1 > book` empties the formula.** The shell does that before the command starts,
   which then exits with 2. But it's the obvious way to keep the new formula, and README.md shows no
   other. Should it show saving to a second file?

5. **Names are never checked against the images.** `A1r = 1.tif` with `A1v = ./1.tif` gives one file
   to two pages, and a list cut short at `A1v = 2.t` gives that as the image. Both exit with 0.

A folded note that's typed twice still makes up leaves, and a note added by hand still renumbers
others without a warning. The owner has already settled both.

## 2027-01-09, at 81f3567, looking where the review above didn't

**No bug was found.** The five gaps above are still open.

### What was tried, on the built program
- The promises that answers stay as before, against builds from before the limits (f439694), before
  names (798ae0a) and before `insert` (ebfe94d). On 300 generated books with untidy lists, the output,
  messages and exit codes were the same.
- The old reader by itself against `tidy`, on 4000 formulas made of good and bad parts. They accepted
  the same 493, and refused the rest. Also rounds and sizes at the largest number that can be read.
- Every Unicode character but zero, CR and LF, in a name, in an extra's label and around a label.
- The program moved to folders with odd names or run through a link, with an empty or misleading
  environment, with closed or non-blocking streams, and 64 at a time.
- A list typed at a terminal or sent a byte at a time, and signals during a run. If the Python process
  is killed before the formula is checked, no result is printed. The exit code is then 101, which
  README.md doesn't list.
- Lists of 300000 extras, strays, labels for one image or rejected scans of one page, and formulas
  with millions of spaces. Each command that reads scans took under a second.
- Wrong command lines, and every example in README.md.

### For the owner to decide
These too follow the rules as they're written. The worst is first.

6. **A rejected extra is never asked for again.** For the book `A^1`, list `[front cover] = 1.tif`,
   `A1r = 2.tif`, `A1v = 3.tif` and `reject 1.tif glare`. `rescan` prints nothing, `pages` leaves the
   cover out, and both exit with 0. So the digital copy has no cover, and nothing says so. Should
   there be a warning when all of the images with an extra's label are rejected?

7. **A new image that reuses a rejected name is dropped without a word.** That can happen if the
   scanner's counter starts again. For `A^1`, list `A1r = 1.tif`, `A1v = 2.tif`, `reject 1.tif blurred`
   and `A1r = 3.tif`. Later add a new image, as `[front cover] = 1.tif`. `pages` leaves it out, and
   exits with 0. Without the rejection, the clash would be named as "two labels". README.md says that
   a retake needs a new name, but this isn't a retake. Should a name that gets a new label after its
   rejection be named?

8. **A scan with no name can't be rejected, so its retakes never finish.** For `A^1`, list `A1r`,
   `A1v` and the retake `A1v = 9.tif`. `rescan` requests A1v for having 2 scans, and each further
   retake adds one. `reject A1v` and `reject line 2` are both strays. The way out is to edit or delete
   the old line, which neither the messages nor README.md say. Should one of them?

9. **Behind a folded note, noting a leaf by its name still makes up leaves.** A plate that follows an
   inserted sheet is A1+3, but `A^2(A1+^2, A1+3)` inserts five leaves and not three. The owner has
   settled that `A1+3` in a note is three leaves, and the refusal of `A1+1, A1+2` doesn't cover this
   case. `insert book A1+2` writes the right note. Is that enough?
