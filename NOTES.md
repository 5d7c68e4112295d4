# Notes

## Open questions
None.

## Rules that must always hold
1. Every surviving leaf has exactly one front and one back.
2. A leaf has at most one partner on its sheet, and is that partner's partner.
3. A leaf recorded as lost is never requested for scanning.
4. Inserting a single leaf never changes which other leaves are partners.
5. A surviving page that has no scan that counts is always requested.
6. Nothing is reported about a book whose leaves the two readers count differently.
7. A book has just the gatherings and leaves that its formula gives, in the formula's order.
8. A possible book is refused only if the two readers disagree about it.
9. No two pages have the same label.
10. A list of scans gives the same answer whether its lines end in LF, CR LF or CR.
11. No accepted book has over 500 leaves in a gathering or 20000 in all, and no book within both
    limits is refused for being too large.
12. An accepted formula describes the same book as it did in earlier versions.
13. `pages` never gives a rejected image, never gives one image twice, and gives a page only an image
    that the list labels as that page.
14. `pages` says "needs rescanning" for just the pages that `rescan` requests, and neither lists a
    page of a lost leaf.
15. A list with no named scans, extras or rejections gets the same answers as in earlier versions,
    except for the message about a line that can't be read and whose first word is `reject`.
16. The formula that `insert` prints has exactly one more leaf than the given one. That leaf is
    single, and lies directly after LEAF. The same leaves are lost, even if they're renumbered.
17. Every command accepts the formula that `insert` prints.
18. `rescan` and `pages` never exit with 0 while an extra's label in the list has no image that
    counts.

## Other rules
- A formula is read only as UTF-8. Its spaces are the plain space, tab, CR and LF, so one with a
  no-break space is refused.
- Losing a leaf renames no other leaf, and its partner doesn't get a new one.
- The order of the lines doesn't change which pages are requested, or which image a page gets.
- An inserted leaf can't go inside an inserted sheet.
- A leaf recorded as lost twice is refused, as a likely slip for another leaf.
- Labels are case-sensitive. Blank lines, spaces of any kind around a label, and zeros before a
  leaf's number are ignored, so `A01r` is `A1r`.
- UTF-8 byte-order marks are ignored anywhere in the scans, even in a name, so lists can be joined
  with `cat`. A CR and an LF with a mark between them end two lines.
- A space of any kind ends a name, and may stand around `=` or after `reject`, which is lower case.
- Only square brackets are barred from an extra's label. A label or a reason may have `=` in it.
- A control character doesn't spoil a reason or an extra's label. It's printed as U+FFFD, and so is
  a mark that changes the direction of text. `pages` prints names exactly as they were written.
- A rejected image with several labels is given as rejected for each of those pages.
- A line whose image has two labels is named for that alone, even if its page is lost or isn't in
  the book.
- A stray's message quotes its whole line. A line of no known kind is named each time that it's
  repeated. It "rejects nothing" if its first word is `reject`, whatever its case, and otherwise
  "isn't a label".
- A rejection whose reason seems to reject another image gives the first such image, and says to
  write "one rejection" to a line. In a reason, only a lower-case `reject` is taken for the start
  of a joined line.
- The first rejection of a name that no scan has is named for that alone. A second rejection of it
  is named only for a slip in its reason, each time that it's repeated.
- If any line is a bare label, even a stray one, each "no scan has" message adds that a scan with no
  name can't be rejected, so "delete its line".
- Each label that needs retaking is named once, as `pages` would print it, in the order of the
  labels' first lines. If none of its images is rejected but all have two labels, its lines are just
  strays.
- `draw` exits with 0 even if scans are missing or stray, or extras need retaking.
- `insert` checks the formula first, then LEAF, then the place, and the limits last. If both limits
  would be passed, it gives the gathering's.
- LEAF has no spaces around it. One whose number is too large to read "isn't a leaf", as in a label.
- A lost single leaf still lies next to the new one, so they share a note.
- When `insert` renumbers leaves, a second line on standard error says to relabel their scans.
