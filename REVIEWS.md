# Reviews

## 2027-01-09, at da1fe3e
One bug, in memory use. No wrong answer or panic was found.

### Bug: with many rows left out, answers take gigabytes
README.md says that the rows that an answer names "take 8 bytes each". On a panel with no unknown
symbol and most of its rows left out, they take thousands of bytes each, for as long as the caller
keeps the answer. The answers themselves are right.

```stet
import local/mosaic { Panel }

fn main() {
  panel = Panel<u8>.new(List.filled(2000, List.filled(10_000, u8(0))))
  first = panel.without(List.filled_by(1999, i => i + 1))
  query = List.filled_by(10_000, at => u8(at % 2))
  mosaics = List.filled_by(20, _ => first.explain(query))
  Console.print("{mosaics.sum(pieces => pieces.size)} pieces, as in {mosaics[19][..2]}")
}
```
- **Right:** a peak of about 110 MB. The panel takes about 100 MB, and the mosaics name only 100,000
  rows in all. The same program on a panel of just row 0 peaks at 13 MB.
- **Seen:** a peak of 1,645 MB, which is 77 MB for each mosaic, or 16 KB for each row that's named.
  With `longest_matches` in place of `explain`, it's 1,637 MB.

A breeder would meet this by explaining each variety by a few founders or by two parents, and keeping
the mosaics. These are peaks of resident memory on test/large.stet's `related(2000, 10_000)`, with
seed 1. The queries are the last rows, and the panel with its input takes 119 MB.

| Rows kept | Queries | With `without` | With a second panel of the kept rows |
|-|-|-|-|
| The first 10 | 1,990 of `explain` | 9,314 MB | 213 MB |
| The first 10 | 200 of `longest_matches` | 1,311 MB | 44 MB |
| The first 2 | 100 of `explain` | 2,103 MB | 53 MB |

At that rate the last would need about 40 GB for the whole panel, which wasn't run. With an unknown
symbol, memory stayed as README.md says.

### For the owner to decide
README.md or NOTES.md names each of these, so none is counted as a bug.
1. **A variety's own mutation is "copied" from no row.** With the rows `abcd` and `abyz` and row 1
   left out, `abyd` has the piece `2..3 copied from []`. A caller that counts `:new` pieces finds none
   in any stored row, and one that reads a copied piece's first row would panic. See question 1 in
   NOTES.md.
2. **A mostly blank row can pass as the source of everything.** With the rows `abcdwxyz`, `wxyzefgh`
   and `???d???h`, and a gap limit of 3, `abcdefgh` is the one piece `0..8 copied from [2]`. Its real
   parents aren't named. The limit is on each gap, and not on how many a row has.
3. **`fill` can write a symbol with no known symbol to support it.** With the one row `abc`, it turns
   `x?z` into `xbz`, unless the caller raises `min_size`.
4. **Going through a whole panel that has unknowns takes minutes.** A call on 2,000 × 10,000 took
   80 to 200 ms with a row left out, which makes 3 to 7 minutes for every row. The ticket's minute is
   only for panels with no unknown symbol, but its breeders want to fill holes too.

### What was tried
All of it was from a separate program that imports the package.
- 30,000 random cases agreed with a new brute-force model, in matches, mosaics, filling and the words
  of refusals. They had up to 300 rows of 150, with ties, repeated rows, no rows, empty rows, gap
  limits and least sizes from 0 to 2^56, none to all of the rows left out, and row numbers at both
  ends of `Int`.
- README.md's three examples print what they show. The demo and test/large.stet run.
- Nine more types of symbol gave the right answers on one small case, in a release: `u16`, `i8`,
  `u32`, a ranged `Int`, `Duration`, `List<u8>`, two tuples and a record of a `u8` and a `u16`.
- 17 shapes of 20 million symbols were timed with one, all but one and all of the rows left out, and
  10 more with unknowns. They included clones, noise, overlapping matches and `Text`. Explaining each
  of 2,000 related rows of 10,000 by the others took 0.2 s. The slowest query was `longest_matches`
  on README.md's overlapping shape with `Text`, at 1.2 s, which README.md warns of.
- In a scratch copy, the prover refused an `explain` and a `longest_matches` that return nothing, and
  a `fill` that ignores a disagreement. So `stet prove --list-claims` is wrong to call the first two
  "weak", and the "Not proved" note on filling.stet doesn't mean that filling goes unchecked.
