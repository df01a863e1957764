# mosaic
A Stet package that explains a sequence as a patchwork of stored ones. Give it rows of equal length, such as plant varieties, configuration histories or answer patterns. It compares a newcomer with them position by position, lists the longest stretches that they share, and covers the newcomer with the fewest pieces copied from them.

Add it to your project with `stet add PATH_TO_THIS_FOLDER local/mosaic`.

```stet
import local/mosaic { Panel }

fn main() {
  panel = Panel<Text>.new([
    ["debug", "ipv4", "utc", "gzip"],
    ["quiet", "ipv6", "local", "gzip"],
    ["debug", "ipv6", "utc", "none"],
  ])

  query: List<Text> = ["debug", "ipv6", "local", "zstd"]
  for found in panel.longest_matches(query) { Console.print("match {found}") }
  for piece in panel.explain(query) { Console.print("piece {piece}") }
}
```
```text
match 0..2 shared with [2]
match 1..3 shared with [1]
piece 0..1 copied from [0, 2]
piece 1..3 copied from [1]
piece 3..4 new
```
demo/main.stet draws a seedling's mosaic. Build it with `stet build demo/main.stet -o tmp/demo`, and run `tmp/demo`.

## Calls
Rows and positions are numbered from 0, and `start..end` leaves out `end`. Rows are named in ascending order.

| Call | What it does |
|-|-|
| `Panel<Symbol>.new(rows)` | Indexes the rows. It fails with `RowsError` if their lengths differ, or if there are more than 2^32. |
| `panel.longest_matches(query, min_size = 1)` | Lists each shared stretch that no row extends, from left to right, as a `Match { start, end, rows }`. Matches may overlap. |
| `panel.explain(query)` | Returns the mosaic from left to right, as `Piece { start, end, source }`. A source is `:copied(rows)` or `:new`. |
| `panel.rows()` | Returns the stored rows. |

- A query that isn't as long as the rows fails with `WrongSize`. A panel with no rows takes any query, and calls all of it new.
- Each new symbol is a piece of its own.
- Where several mosaics are equally small, each cut is as far to the left as it can be. So a piece may be just the first part of a match, and name more rows than the match does.
- A symbol is any value that has `<` and can be a Map's key: an integer, a Bool, a Char, a Text, a tuple or list of those, or a record that `is Ordered`. For a variant's case, use `Int(case)`. There's no wildcard, so a "missing" symbol only matches itself.
- A panel doesn't change. To add a row, make a new one.

## Time and memory
The index is the positional Burrows-Wheeler transform. At each position it keeps the rows sorted by their preceding symbols, so a binary search finds the ones that share a stretch. That takes 4 bytes for each stored symbol, beside the rows themselves, and a small list for each position.

`explain` makes up to three searches for each piece. `longest_matches` makes a few for each match, and their number grows at most with the logarithm of its length. test/large.stet measured these on panels of 20 million bytes:

| Rows × positions | Building | `longest_matches` | `explain` |
|-|-|-|-|
| 2,000 × 10,000, related | 200 ms | 0.5 ms for 44 | 0.1 ms for 26 |
| 2,000 × 10,000, random bits | 150 ms | 17 ms for 4,149 | 2 ms for 893 |
| 40 × 500,000, related | 210 ms | 4 ms for 1,525 | 1 ms for 884 |

## What's proved
These hold for all rows and queries whose symbols are `u8`, `Int` or `Text`, given that Stet's own library is right.
- Every match is exact, and no row extends it in either direction. Every such stretch of at least `min_size` is listed once, from left to right, and no shorter one is.
- A mosaic covers each position once, in order, and no mosaic has fewer pieces.
- A match or a copied piece names every row that has its symbols, and no other.
- A symbol is marked as new exactly when no stored row has it at that position.
- Rows and queries are refused in just the cases above. Building and searching always end, and never panic, unless memory runs out.

## What's only tested
Which of the equally small mosaics you get is compared with a slow model, and with a scan of large panels. The details in a failure, the printed forms, and records and lists as symbols have example tests. The times above are only measured.
