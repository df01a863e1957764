# Notes

## Open questions
None.

## What must always hold
1. A row that's named for a stretch agrees with the query at each of its positions, and every row
   that does is named, unless the caller left it out. Without an unknown symbol, agreeing means that
   it has exactly the query's symbols there.
2. No stored row can extend a listed match in either direction, unless the caller left it out, and
   every such match is listed once.
3. A mosaic covers each position of the query once.
4. No mosaic of the query from the same rows has fewer pieces.
5. A known symbol is marked as new exactly when no stored row has it at that position. An unknown is
   never new, unless the panel has no rows. A symbol that only left-out rows have is a copied piece
   that names no row, and no gap stands in for it.
6. Rows or a query of the wrong length are refused, and are never cut or padded to fit.
7. Filling never changes a known symbol. It writes a symbol only if a row of a covering match has it
   there, and no such row has another.
8. A row that's left out is never named in an answer, and never supplies a symbol to filling.
9. Leaving out no rows gives the panel's own answers.
10. Leaving rows out doesn't change the panel, or the answer to any other call.
11. Rows that are left out add nothing to the memory that a kept answer takes.
12. Every type of symbol that README.md allows can be used in a released program. So no module that
    users import may have a `must` line, and no `pub` function a `proved require`. Either would make
    their releases prove this package's claims again, which can't be done for trees.

## Other rules
- "Can't be extended" in SPEC.md is about matches. A piece is a match that's been cut to fit, and
  names every row that agrees with the query over the piece itself.
- A stretch is "longest" if no row's shared stretch contains it. Stored rows aren't compared with
  each other.
- On 2,000 rows of 10,000 bytes, with 2% unknown, each call answers within a second. Thousands of
  long overlapping matches may be slow.
- On 2,000 related rows of 10,000 bytes, with no unknown symbol, explaining every row in turn by the
  others takes under a minute in all.
- On those rows, asking just two of them about every row in turn takes under 10 s for each kind of
  call, with or without an unknown symbol.
