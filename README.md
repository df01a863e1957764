# mosaic
A Stet package that explains a sequence as a patchwork of stored ones. Give it rows of equal length, such as plant varieties, configuration histories or answer patterns. It compares a newcomer with them position by position, lists the longest stretches that they share, and covers the newcomer with the fewest pieces copied from them.

Add it to your project with `stet add PATH_TO_THIS_FOLDER local/mosaic`.

```stet
import local/mosaic { Panel }

fn main() {
  panel = Panel<Text>.new([
    ["debug", "ipv4", "utc", "gzip"],
    ["quiet", "ipv6", "local", "gzip"],
    ["debug", "ipv6", "utc", "none"],
  ])

  query: List<Text> = ["debug", "ipv6", "local", "zstd"]
  for found in panel.longest_matches(query) { Console.print("match {found}") }
  for piece in panel.explain(query) { Console.print("piece {piece}") }
}
```
```text
match 0..2 shared with [2]
match 1..3 shared with [1]
piece 0..1 copied from [0, 2]
piece 1..3 copied from [1]
piece 3..4 new
```
demo/main.stet draws a seedling's mosaic. Build it with `stet build demo/main.stet -o tmp/demo`, and run `tmp/demo`.

## Calls
Rows and positions are numbered from 0, and `start..end` leaves out `end`. Rows are named in ascending order.

| Call | What it does |
|-|-|
| `Panel<Symbol>.new(rows)` | Indexes the rows. It fails with `RowsError` if their lengths differ, or if there are more than 2^32. |
| `panel.longest_matches(query, min_size = 1)` | Lists each shared stretch that no row extends, from left to right, as a `Match { start, end, rows }`. Matches may overlap. |
| `panel.explain(query)` | Returns the mosaic from left to right, as `Piece { start, end, source }`. A source is `:copied(rows)` or `:new`. |
| `panel.rows()` | Returns the stored rows. |

- A query that isn't as long as the rows fails with `WrongSize`. A panel with no rows takes any query, and calls all of it new.
- Each new symbol is a piece of its own.
- Where several mosaics are equally small, each cut is as far to the left as it can be. So a piece may be just the first part of a match, and name more rows than the match does.
- A symbol is any value that has `<` and can be a Map's key: an integer, a Bool, a Char, a Text, a tuple or list of those, or a record that `is Ordered`. For a variant's case, use `Int(case)`. There's no wildcard, so a "missing" symbol only matches itself.
- A panel doesn't change. To add a row, make a new one.

## Time and memory
The index is the positional Burrows-Wheeler transform. At each position it keeps the rows sorted by their preceding symbols, so a binary search finds the ones that share a stretch. That takes 4 bytes for each stored symbol, beside the rows themselves, and about 32 bytes for each position, which is the larger part if there are under 8 rows.

Below, log(n) is the number of binary digits in n, so log(1,000) is 10.
- A search compares the query with at most log(rows) rows. A comparison reads back as far as the two agree.
- `explain` makes up to three searches for each piece.
- `longest_matches` makes up to 3 + 2 log(its length) for each match, and one for each new symbol. A match that's shorter than `min_size` counts too, since it has to be found before it's left out.
- The rows that an answer names are then sorted, and take 8 bytes each. At worst a query's answers name half the rows at every position, and are as large as the index.
- Matches that overlap are each read in full. So thousands of long ones over the same positions make `longest_matches` slower than a plain scan of every row. With the last shape below, but `Text` symbols, it takes about 2 s, where a scan takes 0.1 s. `explain` isn't affected, since pieces don't overlap.

test/large.stet measured these times on panels of 20 million bytes:

| Rows × positions | Building | `longest_matches` | `explain` |
|-|-|-|-|
| 2,000 × 10,000, related | 200 ms | 0.5 ms for 44 | 0.1 ms for 26 |
| 2,000 × 10,000, random bits | 150 ms | 17 ms for 4,149 | 2 ms for 893 |
| 40 × 500,000, related | 210 ms | 4 ms for 1,525 | 1 ms for 884 |
| 3,162 × 6,326, with every match overlapping the others | 160 ms | 21 ms for 3,162 | 0.02 ms for 4 |

## What's proved
These hold for all rows and queries, given that Stet's own library is right. A proof is for one type of symbol, and proved.stet has them made for `u8`, `Int`, `Bool`, `Char`, `Text`, `(Int, Text)`, `List<Int>`, `List<Text>` and a record of two `Int`s.
- Every match is exact, and no row extends it in either direction. Every such stretch of at least `min_size` is listed once, from left to right, and no shorter one is.
- A mosaic covers each position once, in order, and no mosaic has fewer pieces, counting each new symbol as one. None that has as few puts any of its cuts further to the left.
- A match or a copied piece names every row that has its symbols, in ascending order, and no other.
- A symbol is marked as new exactly when no stored row has it at that position, and is then a piece of its own.
- Rows and queries are refused in just the cases above. Over 2^32 rows are refused as too many. Otherwise a refusal of rows names the first one that isn't as long as row 0, with both of their sizes. A refusal of a query has its size and the rows'.
- Building and searching always end, and never panic, unless memory runs out.
- A query that's answered keeps to the numbers of searches above, and each search to its number of comparisons. These proofs only count calls of the index's two binary searches, and of their comparison. They don't limit any other work.

## What's only tested
- **The rest of the work, and the index's memory.** test/work.py counts the work of building and of each query, on four shapes of panel, all of bytes. It fails if 128 times the rows make the same answers over 3 times as costly, or if a longer query, a longer match, more answers or more named rows cost much more than the limits above suggest. It also checks the 4 bytes for each symbol. The times and the other sizes above are only measured.
- **Other types of symbol.** `i16`, `u64`, `i128`, a `Decimal`, `(Bool, Int)`, an array, a `Box`, a `Frozen`, a record that holds text and one that holds itself are compared with a slow model, as the proved types are. Other tuples, lists and records run the same code, but nothing here tries them.
- **The printed forms** of matches, pieces and refusals have example tests.

## What's checked at run time
As it sorts each position, building checks that every row has that position and that every row's number is in range. For the proved types, that check is proved never to fail.
