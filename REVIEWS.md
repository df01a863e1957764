# Reviews

## 2027-01-09, second review, at ccb0495
Two bugs: one stops a caller's release, and the other is a small one in a figure for memory. No wrong
answer or panic was found. The code hasn't changed since the first review, so its bug is still open.

### Bug 1: a program whose symbol is a record that holds itself can't be released
README.md allows any record that `is Ordered` as a symbol, and names "one that holds itself" among
the tested types. A nested setting in a configuration history would be one. Make a project with
`stet new . tool`, remove its sample and tests, add the package, and put this in src/main.stet:

```stet
import local/mosaic { Panel }

data Tree { value: Int, branches: List<Tree> }
Tree is Ordered

fn main() {
  leaf = Tree { value: 1, branches: [] }
  Console.print("{Panel<Tree>.new([[leaf]]).explain([leaf])}")
}
```
- **Right:** `stet release` passes, and the program prints `[0..1 copied from [0]]`. This is the
  `Tree` of mosaic.tests. README.md says that such types aren't proved, but not that they can't ship.
- **Seen:** after about 40 s, `release: FAILED: the claim at deps/local.mosaic/pbwt.stet:21 isn't
  proved.` Nothing is built, even with `--thorough`. The caller gets no warning before then, since
  `stet check`, `stet prove` and `stet build` pass, and that build prints the right answer.

Records that hold a `Text` and a `List<Node>` or a `List<Frozen<Node>>` of their own type fail too.
The program is released if `branches` is a `List<Int>`, and so is one that sorts `Tree`s without this
package. The last two tickets didn't cause it, since it also fails at ce77282.

### Bug 2: with an unknown symbol, short rows take four times the memory that README.md gives
README.md says that such a panel "takes 1 byte for each stored symbol, beside the rows themselves",
with no exception for short rows, such as the answers to a ten-question survey.

```stet
rows = List.filled_by(2_000_000, i => List.filled(10, u8(i % 5)))
panel = Panel<u8>.new(rows, Unknown<u8> { symbol: '?', gap_limit: 2 })
```
- **Right:** a peak of about 96 MB, which is 76 MB for the rows and 20 MB for the panel, or else a
  README.md that gives the cost of each row. On 2,000 × 10,000 the panel does take 20 MB.
- **Seen:** a peak of 154 MB, so the panel takes 78 MB.

### For the owner to decide
**With most rows left out, `without` is 40 to 80 times slower than making a second panel.** README.md
warns that a search takes time in step with the rows left out, so this isn't counted as a bug. But it
doesn't say when a second panel is better, and a breeder who explains each variety by two parents
would wait minutes for a job of seconds. These times are for every row of test/large.stet's `related`,
with seed 1, keeping only rows 0 and 1. Each answer is dropped at once, so the first review's bug
doesn't fill the memory. The second panel is built again for every query.

| Rows × positions | Call | With `without` | With a second panel |
|-|-|-|-|
| 2,000 × 10,000 | `explain` | 38 s | 0.9 s |
| 2,000 × 10,000 | `longest_matches` | 53 s | 1.0 s |
| 4,000 × 10,000 | `explain` | 126 s | 1.6 s |

### What was tried
All of it was from separate programs that import the package.
- 32 types of symbol went through `stet release`, each in its own program. Bug 1's three failed. The
  other 29 gave the same right answers on one small case, with and without an unknown symbol and a
  row left out. They included nested lists and records, arrays, dates, decimals and a refined `Text`.
- Callers that say `must not panic` or `must only panic explicitly` were released, with `Text` symbols.
- Queries that were spliced from planted parents gave those parents back, and ties named just the
  right rows, with and without every other row left out. That was on 1 to 300,000 rows, including
  either side of 256 and of 65,536, with and without an unknown symbol.
- A JavaScript release passed those checks too.
- Threads that shared one panel by `cores.map`, each leaving out a different row, got the same
  matches, mosaics and filling as one thread did.
- Whole panels of 2,000 × 10,000 were explained by the other rows. A history of small edits, identical
  rows, and related rows each explained by only the earlier ones took under a second. Random bytes
  took 31 s, for 19 million pieces. 20,000 related rows of 10,000 took 4 s.
- A million random rows of 20, with five symbols, took 45 s, where as many newcomers took 20 s. With
  two symbols it was stopped at 100 s. Each mosaic there names about 150,000 rows, which README.md
  warns of.
- With unknowns, widths that are powers of two were no slower than others. A call on 20,000 × 10,000
  took under a second.

## 2027-01-09, at da1fe3e
One bug, in memory use. No wrong answer or panic was found.

### Bug: with many rows left out, answers take gigabytes
README.md says that the rows that an answer names "take 8 bytes each". On a panel with no unknown
symbol and most of its rows left out, they take thousands of bytes each, for as long as the caller
keeps the answer. The answers themselves are right.

```stet
import local/mosaic { Panel }

fn main() {
  panel = Panel<u8>.new(List.filled(2000, List.filled(10_000, u8(0))))
  first = panel.without(List.filled_by(1999, i => i + 1))
  query = List.filled_by(10_000, at => u8(at % 2))
  mosaics = List.filled_by(20, _ => first.explain(query))
  Console.print("{mosaics.sum(pieces => pieces.size)} pieces, as in {mosaics[19][..2]}")
}
```
- **Right:** a peak of about 110 MB. The panel takes about 100 MB, and the mosaics name only 100,000
  rows in all. The same program on a panel of just row 0 peaks at 13 MB.
- **Seen:** a peak of 1,645 MB, which is 77 MB for each mosaic, or 16 KB for each row that's named.
  With `longest_matches` in place of `explain`, it's 1,637 MB.

A breeder would meet this by explaining each variety by a few founders or by two parents, and keeping
the mosaics. These are peaks of resident memory on test/large.stet's `related(2000, 10_000)`, with
seed 1. The queries are the last rows, and the panel with its input takes 119 MB.

| Rows kept | Queries | With `without` | With a second panel of the kept rows |
|-|-|-|-|
| The first 10 | 1,990 of `explain` | 9,314 MB | 213 MB |
| The first 10 | 200 of `longest_matches` | 1,311 MB | 44 MB |
| The first 2 | 100 of `explain` | 2,103 MB | 53 MB |

At that rate the last would need about 40 GB for the whole panel, which wasn't run. With an unknown
symbol, memory stayed as README.md says.

### For the owner to decide
README.md or NOTES.md names each of these, so none is counted as a bug.
1. **A variety's own mutation is "copied" from no row.** With the rows `abcd` and `abyz` and row 1
   left out, `abyd` has the piece `2..3 copied from []`. A caller that counts `:new` pieces finds none
   in any stored row, and one that reads a copied piece's first row would panic. See question 1 in
   NOTES.md.
2. **A mostly blank row can pass as the source of everything.** With the rows `abcdwxyz`, `wxyzefgh`
   and `???d???h`, and a gap limit of 3, `abcdefgh` is the one piece `0..8 copied from [2]`. Its real
   parents aren't named. The limit is on each gap, and not on how many a row has.
3. **`fill` can write a symbol with no known symbol to support it.** With the one row `abc`, it turns
   `x?z` into `xbz`, unless the caller raises `min_size`.
4. **Going through a whole panel that has unknowns takes minutes.** A call on 2,000 × 10,000 took
   80 to 200 ms with a row left out, which makes 3 to 7 minutes for every row. The ticket's minute is
   only for panels with no unknown symbol, but its breeders want to fill holes too.

### What was tried
All of it was from a separate program that imports the package.
- 30,000 random cases agreed with a new brute-force model, in matches, mosaics, filling and the words
  of refusals. They had up to 300 rows of 150, with ties, repeated rows, no rows, empty rows, gap
  limits and least sizes from 0 to 2^56, none to all of the rows left out, and row numbers at both
  ends of `Int`.
- README.md's three examples print what they show. The demo and test/large.stet run.
- Nine more types of symbol gave the right answers on one small case, in a release: `u16`, `i8`,
  `u32`, a ranged `Int`, `Duration`, `List<u8>`, two tuples and a record of a `u8` and a `u16`.
- 17 shapes of 20 million symbols were timed with one, all but one and all of the rows left out, and
  10 more with unknowns. They included clones, noise, overlapping matches and `Text`. Explaining each
  of 2,000 related rows of 10,000 by the others took 0.2 s. The slowest query was `longest_matches`
  on README.md's overlapping shape with `Text`, at 1.2 s, which README.md warns of.
- In a scratch copy, the prover refused an `explain` and a `longest_matches` that return nothing, and
  a `fill` that ignores a disagreement. So `stet prove --list-claims` is wrong to call the first two
  "weak", and the "Not proved" note on filling.stet doesn't mean that filling goes unchecked.
