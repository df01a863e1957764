# Notes

## Open questions
None.

## What must always hold
1. A row that's named for a stretch agrees with the query at each of its positions, and no row that
   does is left out. Without an unknown symbol, that means it has exactly the query's symbols there.
2. No stored row can extend a listed match in either direction, and every such match is listed once.
3. A mosaic covers each position of the query once.
4. No mosaic of the query has fewer pieces.
5. A known symbol is marked as new exactly when no stored row has it at that position. An unknown is
   never new, unless the panel has no rows.
6. Rows or a query of the wrong length are refused, and are never cut or padded to fit.
7. Filling never changes a known symbol. It writes a symbol only if a row of a covering match has it
   there, and no such row has another.

## Other rules
- "Can't be extended" in SPEC.md is about matches. A piece is a match that's been cut to fit, and
  names every row that agrees with the query over the piece itself.
- A stretch is "longest" if no row's shared stretch contains it. Stored rows aren't compared with
  each other.
- On 2,000 rows of 10,000 bytes, with 2% unknown, each call answers within a second. Thousands of
  long overlapping matches may be slow.
