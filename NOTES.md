# Notes

## Open questions
None.

## What must always hold
A row is *kept* unless the caller left it out. README.md says when a row *agrees* with a query.

1. A match or a copied piece names just the kept rows that agree with the query at each of its
   positions.
2. No kept row can extend a listed match in either direction, and every such match of at least the
   least size is listed once.
3. A mosaic covers each position of the query once, and none from the same rows has fewer pieces.
4. A known symbol is marked as new exactly when no stored row has it at that position. An unknown is
   never new, unless the panel has no rows. A symbol that only left-out rows have is a copied piece
   that names no row, and no gap stands in for it.
5. Rows or a query of the wrong length are refused, and are never cut or padded to fit.
6. Filling never changes a known symbol. It writes a symbol only if a kept row of a covering match
   has it there, and no such row has another.
7. Rows that are left out add nothing to the memory that an answer takes.
8. A program can be released with every type of symbol that README.md allows. The one exception is a
   program whose symbols are trees, and that asks for a proof of code that calls this package, by a
   `claim` or by `must not panic`. The prover can't show that trees sort, so nothing else may make a
   user's release prove this package's claims again: no module that users import may have a `must`
   line, and no `pub` function a `proved require`.

## Other rules
- "Can't be extended" in SPEC.md is only about matches, since a piece may be a match that was cut to
  fit. "Longest" is about the query's stretches, and stored rows aren't compared with each other.
