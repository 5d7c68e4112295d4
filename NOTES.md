# Notes

## Open questions
None.

## Rules that must always hold
1. A book has just the gatherings and leaves that its formula gives, in the formula's order.
2. Every surviving leaf has exactly one front and one back, and no two pages have the same label.
3. A leaf has at most one partner on its sheet, and is that partner's partner.
4. No accepted book has over 500 leaves in a gathering or 20000 in all. A possible book within both
   limits is refused only if the two readers disagree about it.
5. Nothing is reported about a book whose leaves the two readers count differently.
6. Inserting a single leaf never changes which other leaves are partners. The formula that `insert`
   prints has exactly one more leaf, which is single and lies directly after LEAF. The same leaves
   are lost, even if they're renumbered, and every command accepts that formula.
7. A surviving page that has no scan that counts is always requested. `pages` says "needs
   rescanning" for just the pages that `rescan` requests, and neither lists a page of a lost leaf.
8. `pages` never gives a rejected image, never gives one image twice, and gives a page only an image
   that the list labels as that page.
9. `rescan` and `pages` never exit with 0 while an extra's label in the list has no image that
   counts.
10. A list of scans gives the same answer whether its lines end in LF, CR LF or CR.

## Other rules

### Formulas
- A formula is read only as UTF-8. Its spaces are the plain space, tab, CR and LF, so one with a
  no-break space is refused.
- Losing a leaf renames no other leaf, and its partner doesn't get a new one.
- No note can put a leaf inside another note's sheets.

### `insert`
- It checks the formula first, then LEAF, then whether the new leaf would be inside a sheet, and the
  limits last. If both limits would be passed, it gives the gathering's.
- LEAF has no spaces around it. One whose number is too large to read "isn't a leaf", as in a label.
- A lost single leaf still lies next to the new one, so they share a note.

### Lists of scans
- The order of the lines doesn't change which pages are requested, or which image a page gets.
- Labels are case-sensitive. Blank lines, spaces of any kind around a label, and zeros before a
  leaf's number are ignored, so `A01r` is `A1r`.
- UTF-8 byte-order marks are ignored anywhere in the scans, even in a name, so lists can be joined
  with `cat`. A CR and an LF with a mark between them end two lines.
- A space of any kind ends a name, and may stand around `=` or after `reject`.
- Only square brackets are barred from an extra's label. A label or a reason may have `=` in it.
- A control character doesn't spoil a reason or an extra's label. It's printed as U+FFFD, and so is
  a mark that changes the direction of text. `pages` prints names exactly as they were written.
- A rejected image with several labels is given as rejected for each of those pages.

### Warnings
- A stray's message quotes its whole line. A line of no known kind is named each time that it's
  repeated. It "rejects nothing" if its first word is `reject`, whatever its case, and otherwise
  "isn't a label".
- A line whose image has two labels is named for that alone, even if its page is lost or isn't in
  the book.
- A rejection whose reason seems to reject another image gives the first such image, and says to
  write "one rejection" to a line. In a reason, only a lower-case `reject` is taken for the start
  of a joined line.
- The first rejection of a name that no scan has is named for that alone. A second rejection of it
  is named only for a slip in its reason, each time that it's repeated.
- If any line is a bare label, even a stray one, each "no scan has" message adds that a scan with no
  name can't be rejected, so "delete its line".
- Each label that needs retaking is named once, as `pages` would print it, in the order of the
  labels' first lines. If none of its images is rejected but all have two labels, its lines are just
  strays.
