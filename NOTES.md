# Notes

## Open questions
- **Is this the library's shorthand?** SPEC.md calls it private and gives no sample. The one in
  README.md is modeled on printed bibliographies, and has yet to meet a real catalog.
- **Should an inserted leaf keep its name?** It doesn't if a note is put ahead of its own in the same
  place, and nothing warns of that. In `A^2(A1+^2, -A1+1)`, half of a sheet is lost. Put a single
  leaf ahead of the sheet, as in `A^2(A1+1, A1+^2, -A1+1)`, and the new leaf is the lost one, while
  the missing half passes as surviving and can be requested. To rule that out, each note would have
  to name its own leaves.
- **Does a page with two scans need rescanning?** It does here, since either image may be another
  page under the wrong label. If a later scan should replace an earlier one, this has to change.
- **Who wins when the old and the new reader count differently?** Neither. The command names the
  difference, and prints no result.

## Rules that must always hold
1. Every surviving leaf has exactly one front and one back.
2. A leaf has at most one partner on its sheet, and is that partner's partner.
3. A leaf recorded as lost is never requested for scanning.
4. Inserting a single leaf never changes which other leaves are partners.
5. A surviving page that has no scan is always requested.
6. Nothing is reported about a book whose leaves the two readers count differently.
7. A book has just the gatherings and leaves that its formula gives, in the formula's order.
8. A possible book is refused only if the two readers disagree about it.
9. No two pages have the same label.
10. A list of scans gives the same answer whether its lines end in LF, CR LF or CR.
11. No accepted book has over 500 leaves in a gathering or 20000 in all, and no book within both
    limits is refused for being too large.

## Other rules
- Losing a leaf renames no other leaf, and its partner doesn't get a new one.
- The order of the scans doesn't matter.
- An inserted leaf can't go inside an inserted sheet.
- A leaf recorded as lost twice is refused, as a likely slip for another leaf.
- Labels are case-sensitive. Blank lines, spaces of any kind around a label, and zeros before a
  leaf's number are ignored, so `A01r` is `A1r`.
- UTF-8 byte-order marks are ignored anywhere in the scans, so lists can be joined with `cat`. A CR
  and an LF with a mark between them end two lines.
- `draw` exits with 0 even if scans are missing or stray.
