# Notes

## Open questions
- **May a piece of a mosaic be extendable?** The spec says that no reported match can be extended,
  and also that the mosaic covers each position once. Neighboring matches usually overlap, so both
  can't hold of a piece. The first is taken to be about the list of matches. A piece is a match
  that's been cut to fit, and it names every row that agrees with the query over the piece itself.
- **Which stretches are a query's "longest"?** They're taken to be those that no longer shared
  stretch contains, in any row (Durbin's set-maximal matches). So a row's own stretch isn't listed
  if another row's covers it and more. Stored rows aren't compared with each other.
- **Is a run of new symbols one piece, or one for each?** The spec asks for the fewest pieces, and
  marks "a symbol" as new. Each is taken to be a piece of its own, so `axyd` against `abcd` has
  four. Joining the run would make three, and the copied pieces would be the same.
- **Must `longest_matches` be fast when thousands of long matches overlap?** The spec sets no speed,
  so the index is kept small, and that case can be slower than a scan (see README.md). Keeping
  Durbin's divergence and rank tables too would avoid rereading matches, but take at least twice
  the memory.

## What must always hold
1. A row that's named for a stretch has exactly the query's symbols there, and no row that has them
   is left out.
2. No stored row can extend a listed match in either direction, and every such match is listed once.
3. A mosaic covers each position of the query once.
4. No mosaic of the query has fewer pieces.
5. A symbol is marked as new exactly when no stored row has it at that position.
6. Rows or a query of the wrong length are refused, and are never cut or padded to fit.
