# mosaic
A Stet package that explains a sequence as a patchwork of stored ones. Give it rows of equal length, such as plant varieties, configuration histories or answer patterns. It compares a newcomer with them position by position, lists the longest stretches that they share, and covers the newcomer with the fewest pieces copied from them. It can also allow for unknown symbols and fill them in, and leave some rows out of a query.

Add it to your project with `stet add PATH_TO_THIS_FOLDER local/mosaic`.

```stet
import local/mosaic { Panel }

fn main() {
  panel = Panel<Text>.new([
    ["debug", "ipv4", "utc", "gzip"],
    ["quiet", "ipv6", "local", "gzip"],
    ["debug", "ipv6", "utc", "none"],
  ])

  query: List<Text> = ["debug", "ipv6", "local", "zstd"]
  for found in panel.longest_matches(query) { Console.print("match {found}") }
  for piece in panel.explain(query) { Console.print("piece {piece}") }
}
```
```text
match 0..2 shared with [2]
match 1..3 shared with [1]
piece 0..1 copied from [0, 2]
piece 1..3 copied from [1]
piece 3..4 new
```
demo/main.stet draws a seedling's mosaic. Build it with `stet build demo/main.stet -o tmp/demo`, and run `tmp/demo`.

## Calls
Rows and positions are numbered from 0, and `start..end` leaves out `end`. Rows are named in ascending order.

| Call | What it does |
|-|-|
| `Panel<Symbol>.new(rows, unknown = none)` | Stores the rows, with an optional `Unknown { symbol, gap_limit }`. It fails with `RowsError` if their lengths differ, or if there are more than 2^32. |
| `panel.longest_matches(query, min_size = 1)` | Lists each shared stretch that no row extends, from left to right, as a `Match { start, end, rows }`. Matches may overlap. |
| `panel.explain(query)` | Returns the mosaic from left to right, as `Piece { start, end, source }`. A source is `:copied(rows)` or `:new`. |
| `panel.fill(query, min_size = 1)` | Returns the query with its unknown symbols filled in, where its matches agree on them. |
| `panel.without(numbers)` | Leaves those rows out, and returns a `Selection` that has the same `longest_matches`, `explain` and `fill`. It fails with `NoSuchRow`. |
| `panel.rows()` | Returns the stored rows, as they were given. |

- A query that isn't as long as the rows fails with `WrongSize`. A panel with no rows takes any query, and calls all of it new.
- Each new symbol is a piece of its own.
- Where several mosaics are equally small, each cut is as far to the left as it can be. So a piece may be just the first part of a match, and name more rows than the match does.
- A symbol is any value that has `<` and can be a Map's key: an integer, a Bool, a Char, a Text, a tuple or list of those, or a record that `is Ordered`, even one that holds itself, as a tree does. For a variant's case, use `Int(case)`. A program can be released with any of them. But Stet can't prove that trees sort. So a release fails if the symbols are trees and you ask for a proof of code that calls this package, by a `claim` on that function or by `must not panic`. If you need one, use each tree's text as the symbol, as in `Panel<Text>.new(rows.map(row => row.map(tree => "{tree}")))`, and do the same to queries. That gives the same answers, if different trees print differently, as `data` records of numbers, text and lists do.
- A panel doesn't change. To add a row, make a new one.

## Unknown symbols
A symbol only matches itself, unless you name it as the unknown one when you make the panel. Then it may be in the rows and in queries.

```stet
import local/mosaic { Panel, Unknown }

fn main() {
  rows = ["ACGTTA", "AC?TGC", "TGATGC"].map(row => copy row.bytes)
  panel = Panel<u8>.new(rows, Unknown { symbol: '?', gap_limit: 2 })

  Console.print("{panel.explain("A?GTG?")}")
  Console.print(panel.fill("A?GTG?").utf8_lossy())
  Console.print(panel.fill("AC?TG?").utf8_lossy())
}
```
```text
[0..6 copied from [1]]
ACGTGC
AC?TGC
```
The last query keeps an unknown, because the one row that matches it is unknown there too.

A *gap* is a whole unbroken run of unknowns in one stored row. A row shares a stretch if it *agrees* with the query at each position, which it does in just these cases:
1. The query is unknown there, whatever the row has.
2. Both have the same known symbol.
3. The row is in a gap no longer than `gap_limit`, and another row has the query's symbol there.

**You have to choose the gap limit,** and there's no default. It keeps a nearly blank row from passing as the source of everything. Make it about as long as the runs of failed calls in your good rows. At 0, a row's unknown never stands in for a known symbol. It limits each gap, and not how many a row has, and it doesn't apply to the query.

- Matches and mosaics follow the same rules as above. Unknown positions count toward a match's size.
- A known symbol that no row has at its position is new, even if some rows are unknown there. An unknown is only new if the panel has no rows.
- For each unknown, `fill` takes the rows of every match that covers it and has at least `min_size`, and ignores those that are unknown there. If some are left and they all have the same symbol, it writes that. Otherwise the position stays unknown. Each position is decided from the query as it was given.
- An unknown between two new symbols is a match of its own, with every row. Raise `min_size` to fill only from longer matches.
- With no rows, or no unknown symbol, `fill` returns the query unchanged.

## Leaving rows out
A stored row matches itself, which says nothing about where it came from or what's in its holes. So leave it out, and ask the others. This works with or without an unknown symbol, and for any query.

```stet
import local/mosaic { Panel, Unknown }

fn main() {
  rows = ["A?GTCA", "ACGTTC", "TCGTCC"].map(row => copy row.bytes)
  panel = Panel<u8>.new(rows, Unknown { symbol: '?', gap_limit: 1 })

  variety = panel.rows()[0]
  others = panel.without([0])
  for found in others.longest_matches(variety) { Console.print("match {found}") }
  for piece in others.explain(variety) { Console.print("piece {piece}") }
  Console.print(others.fill(variety).utf8_lossy())
}
```
```text
match 0..4 shared with [1]
match 1..5 shared with [2]
piece 0..1 copied from [1]
piece 1..5 copied from [2]
piece 5..6 copied from []
ACGTCA
```
**A copied piece names no row if only rows that were left out have its symbol,** as with the last `A` here. It isn't new, since the panel has it. Such a piece is one symbol long, and `source == :copied([])` tests for it. If every row is left out, an unknown is such a piece too.

- Otherwise the answers are those of a second panel of the other rows, but the rows keep their numbers. So a gap only stands in for a symbol that one of the other rows has.
- Rows are left out by number, so an identical row under another number still counts. The numbers may come in any order, and may repeat.
- `NoSuchRow { row, row_count }` gives the first number in the list that the panel has no row for, which may be a negative one. That's refused before any query is looked at. A query of the wrong length fails with `WrongSize`, even if every row is left out.
- A selection borrows the panel and doesn't change it. You can have several at once, and ask each any number of queries.

## Time and memory
An answer takes up to 48 bytes for each match or piece, in a list that may have as much room again to spare, and 8 bytes for each row that it names. Rows that are left out add nothing to that.

### Without an unknown symbol
The index is the positional Burrows-Wheeler transform. At each position it keeps the rows sorted by their preceding symbols, so a binary search finds the ones that share a stretch. That takes 4 bytes for each stored symbol, beside the rows themselves. It takes 4 more for each row, and about 32 for each position, which is the larger part if there are under 8 rows. While it's being built, it also needs 6 bytes and a copy of one symbol for each row.

Below, log(n) is the number of binary digits in n, so log(1,000) is 10.
- A search compares the query with at most log(rows) rows. A comparison reads back as far as the two agree.
- `explain` makes up to three searches for each piece.
- `longest_matches` makes up to 3 + 2 log(its length) for each match, and one for each new symbol. A match that's shorter than `min_size` counts too, since it has to be found before it's left out.
- The rows that an answer names are then sorted. At worst a query's answers name half the rows at every position, and are as large as the index.
- Matches that overlap are each read in full. So thousands of long ones over the same positions make `longest_matches` slower than a plain scan of every row. With the last shape below, but `Text` symbols, it takes about 2 s, where a scan takes 0.1 s. `explain` isn't affected, since pieces don't overlap.

test/large.stet measured these times on panels of 20 million bytes:

| Rows × positions | Building | `longest_matches` | `explain` |
|-|-|-|-|
| 2,000 × 10,000, related | 200 ms | 0.5 ms for 44 | 0.1 ms for 26 |
| 2,000 × 10,000, random bits | 150 ms | 17 ms for 4,149 | 2 ms for 893 |
| 40 × 500,000, related | 210 ms | 4 ms for 1,525 | 1 ms for 884 |
| 3,162 × 6,326, with every match overlapping the others | 160 ms | 21 ms for 3,162 | 0.02 ms for 4 |

### With an unknown symbol
An unknown agrees with several symbols, so the rows can't be sorted for searching, and each call scans them. That's far slower than the index, even for a query that has no unknowns, so only name an unknown symbol if you need one.
- Building, `longest_matches`, `explain` and `fill` each take time in step with rows × positions at most, however many matches overlap and whatever the gap limit is. `explain` is often far quicker, since it only follows the rows that still share a piece. `fill` also makes two binary searches of the matches for each unknown.
- The panel takes 1 byte for each stored symbol, beside the rows themselves, however short they are. A call needs about 25 bytes for each row, and its answer. `fill` holds the list of matches too.

These times are from test/large.stet too, with 2% of the rows' and the query's bytes unknown:

| Rows × positions | Building | `longest_matches` | `explain` | `fill` |
|-|-|-|-|-|
| 2,000 × 10,000, related | 20 ms | 65 ms for 42 | 2 ms for 20 | 65 ms |
| 2,000 × 10,000, random bytes | 25 ms | 70 ms for 7,924 | 40 ms for 5,446 | 70 ms |
| 100,000 × 200, related | 20 ms | 150 ms for 1 | 7 ms for 1 | 150 ms |
| 3,162 × 6,326, with thousands of matches overlapping | 20 ms | 130 ms for 2,850 | 35 ms for 4 | 130 ms |

### With rows left out
Nothing is rebuilt. `without` takes 1 byte for each of the panel's rows, and time in step with those and with the numbers that it's given.
- Without an unknown symbol, the limits on searches above still hold, if a symbol that only the rows left out have is counted as a new one. A search also steps over the rows left out that it meets, so at worst it takes time in step with their number. It compares the query with one of them over no more than a match or a piece, so a stored row is about as quick to explain as a newcomer.
- If no more than log(rows) rows are kept, which is 11 out of 2,000, a search just compares the query with each of them, and steps over nothing. `explain` still makes a binary search of the whole panel for each symbol that none of them has, to see whether it's new. So the slowest choice is a few more rows than that: with 12 of 2,000 related rows, a call takes 5 to 10 ms, and with 11 about 0.5 ms.
- With an unknown symbol, a call only scans the kept rows, so it takes time in step with kept rows × positions. If more than log(rows) are kept, it first goes through all the rows' numbers once. For each symbol that no kept row has, `explain` also reads the other rows at that position until one has it, so a new symbol costs a read of every row. On 2,000 related rows of 10,000, `longest_matches` or `fill` takes about 55 ms with one row left out, 4 ms with 100 kept and 0.5 ms with ten kept, and `explain` takes up to about 2 ms. That's for each query, so matching or filling every row by all the others takes about 2 minutes.

test/large.stet measured these times on related rows, with no unknown symbol:

| Rows × positions | Building, and explaining every row by the others | `explain`, with all but ten rows left out |
|-|-|-|
| 2,000 × 10,000 | 0.4 s for 31,275 pieces | 0.4 ms for 1,834 |
| 20,000 × 200 | 0.13 s for 23,137 pieces | 0.04 ms for 49 |
| 40 × 500,000 | 1 s for 1,102,105 pieces | 40 ms for 76,429 |

It also asked rows 0 and 1 about each of 2,000 related rows of 10,000, which took this long in all:

| Unknown symbol | `longest_matches` | `explain` | `fill` |
|-|-|-|-|
| None | 0.4 s | 2 s | Nothing to fill |
| 2% of the symbols | 0.6 s | 0.7 s | 0.7 s |

## What's proved
These hold for all rows and queries, with any unknown symbol and gap limit or with none, given that Stet's own library is right. They're proved for nine types of symbol, which proved.stet lists: `u8`, `Int`, `Bool`, `Char`, `Text`, `(Int, Text)`, `List<Int>`, `List<Text>` and a record of two `Int`s. No proof limits time or memory.
- Each match is a stretch that some row shares with the query, and that no row extends in either direction. Without an unknown symbol, it's exact. Every such stretch of at least `min_size` is listed once, from left to right, and no shorter one is.
- A mosaic covers each position once, in order, and no mosaic has fewer pieces, counting each new symbol as one. None that has as few puts any of its cuts further to the left.
- A match or a copied piece names every row that agrees with the query over it, in ascending order, and no other.
- A known symbol is marked as new exactly when no stored row has it at that position, and an unknown exactly when there are no rows. Each new symbol is a piece of its own.
- Filling keeps the query's length and its known symbols. It writes a symbol for an unknown exactly when a row of a covering match of at least `min_size` has that symbol there, and no such row has another known one.
- With rows left out, all of that holds of the other rows, except that what's new still goes by every stored row. No answer names a row that's left out, and each symbol that filling writes is one that another row has there. If a copied piece names no row, it's one symbol long, and only rows that were left out agree with it.
- `without` leaves out just the rows that it's given. It refuses a list exactly when some number has no row, and gives the first such number and the count of rows.
- A panel gives its rows back as they were given.
- Rows are refused exactly when there are over 2^32 of them, or else when their lengths differ. That refusal names the first row that isn't as long as row 0, and gives both lengths.
- A query is refused exactly when the panel has rows of another length. The refusal gives both lengths.
- Building, searching and filling always end, and never panic, unless memory runs out.
- Without an unknown symbol, `explain` and `longest_matches` make no more searches than "Time and memory" says, a binary search compares the query with at most log(rows) rows, and a direct one is given no more rows than that. Only those searches, and a binary search's comparisons, are counted. How far a comparison reads isn't, and nor is stepping over rows that are left out.

## What's only tested
- **The rest of the work, and the index's memory.** test/work.py counts the work of building and of each query, on four shapes of panel, all of bytes. It fails if 128 times the rows make the same answers over 3 times as costly, or if a longer query, a longer match, more answers or more named rows cost much more than the limits above suggest. It also checks the 4 bytes for each symbol.
- **The work with an unknown symbol.** On two more shapes, test/work.py fails if 16 times the symbols make building or a call over 20 times as costly, and on one it checks the 1 byte for each symbol. test/large.stet fails if a call takes over a second on any of four panels of 2,000 × 10,000. The other times above are only measured, and the other sizes are measured or worked out from the code.
- **The work with rows left out.** test/large.stet fails if explaining each of 2,000 related rows of 10,000 by the others takes over a minute, or if a call with an unknown symbol and one row left out takes over a second. test/work.py fails if the work grows much faster than the answers or the number of rows left out, or if 128 times the rows make it over 3 times as costly, whether one row is left out or only up to seven are kept. test/large.stet also fails if a job by two parents takes over 10 s.
- **The memory of answers and panels.** test/memory.py weighs 200 drawn answers, with none to all of the rows left out, and 200 panels of drawn shapes, all of bytes, against the figures above. That leaves out the allocator's rounding, so it also checks the real memory of four large jobs.
- **Releasing.** test/release.py releases and runs programs that use 27 types of symbol, including trees. It does the same for two with `Text`, of which one has a claim and the other says `must not panic`.
- **The comparison with a second panel.** The answers with rows left out are compared with a slow model of one, and those with none left out are compared with the panel's own.
- **Other types of symbol.** `i16`, `u64`, `i128`, a `Decimal`, `(Bool, Int)`, an array, a `Box`, a `Frozen`, a record that holds text and one that holds itself are compared with a slow model, as the proved types are. Other tuples, lists and records run the same code, but nothing here tries them.
- **The printed forms** of matches, pieces and refusals have example tests.

## What's checked at run time
As it sorts each position, building checks that every row has that position and that every row's number is in range. With an unknown symbol, building checks the rows' lengths again, and a scan checks the query's. Searches also check rows' numbers and positions as they read them. For the proved types, these checks are proved never to fail.

Your release doesn't prove that again unless you say `must not panic`, so `stet add` and your release's report list those checks as places where the package could panic.
