# mosaic
This Stet package explains a sequence as a patchwork of stored ones. You give it rows of equal length, such as plant varieties, configuration histories or answer patterns, and it keeps them in a *panel*. It then compares a newcomer, the *query*, with them position by position.

Its main job is to make the query's *mosaic*, which covers it with the fewest pieces copied from the rows, and says which rows could have supplied each piece. It can also list the longest stretches that the query shares with any row, fill in unknown symbols, and leave some rows out of a query.

## From an empty folder to a mosaic
1. In an empty folder, make a project and add the package to it.
   ```sh
   stet new . tool empty
   stet add PATH_TO_THIS_FOLDER local/mosaic
   ```
2. Replace src/main.stet with the program below.
3. Run it with `stet run src/main.stet`.

```stet
import local/mosaic { Panel }

fn main() {
  panel = Panel<Text>.new([
    ["debug", "ipv4", "utc", "gzip"],
    ["quiet", "ipv6", "local", "gzip"],
    ["debug", "ipv6", "utc", "none"],
  ])

  query: List<Text> = ["debug", "ipv6", "local", "zstd"]
  for found in panel.longest_matches(query) { Console.print("match {found}") }
  for piece in panel.explain(query) { Console.print("piece {piece}") }
}
```
It prints this:
```text
match 0..2 shared with [2]
match 1..3 shared with [1]
piece 0..1 copied from [0, 2]
piece 1..3 copied from [1]
piece 3..4 new
```
The first two lines are the longest shared stretches, and the last three are the mosaic. The query's first symbol could have come from row 0 or row 2, and its next two came from row 1. No row has `zstd` in the last position, so that's new.

For a larger example, demo/main.stet draws a seedling's mosaic. In this package's folder, run `stet run demo/main.stet`.

## What you have to decide
- **What is a symbol?** Bytes, numbers and text all work, and so do most records. If your symbols are trees and you prove your own code, read [Symbols](#symbols) first.
- **Are some symbols unknown?** Only name an [unknown symbol](#unknown-symbols) if you need one, since every call then scans the rows, which is far slower. If you do, you also have to choose how long a run of unknowns may stand in for known symbols.
- **Is the query one of the stored rows?** Then [leave it out](#leaving-rows-out), or it will just match itself. That rebuilds nothing.
- **Will it fit?** Beside the rows themselves, a panel takes about 4 bytes for each stored symbol, or 1 byte if it has an unknown symbol. So 2,000 rows of 10,000 bytes take about 100 MB in all, or 40 MB. [Memory](#memory) has the rest.

## Calls
Rows and positions are numbered from 0, and `start..end` leaves out `end`. Rows are named in ascending order.

| Call | What it does |
|-|-|
| `Panel<Symbol>.new(rows, unknown = none)` | Stores the rows, with an optional `Unknown { symbol, gap_limit }`. It fails with `RowsError` if their lengths differ, or if there are more than 2^32. |
| `panel.longest_matches(query, min_size = 1)` | Lists each shared stretch that no row extends, from left to right, as a `Match { start, end, rows }`. Matches may overlap. |
| `panel.explain(query)` | Returns the mosaic from left to right, as `Piece { start, end, source }`. A source is `:copied(rows)` or `:new`. |
| `panel.fill(query, min_size = 1)` | Returns the query with its unknown symbols filled in, where its matches agree on them. |
| `panel.without(numbers)` | Leaves those rows out, and returns a `Selection` that has the same `longest_matches`, `explain` and `fill`. It fails with `NoSuchRow`. |
| `panel.rows()` | Returns the stored rows, as they were given. |

- A query that isn't as long as the rows fails with `WrongSize`. A panel with no rows takes any query, and calls all of it new.
- Each new symbol is a piece of its own.
- Where several mosaics are equally small, each cut is as far to the left as it can be. So a piece may be just the first part of a match, and name more rows than the match does.
- A panel doesn't change. To add a row, make a new one.

## Symbols
A symbol is any value that has `<` and can be a Map's key. That may be an integer, a Bool, a Char, a Text, a tuple or list of those, or a record that `is Ordered`. For a variant's case, use `Int(case)`. A program can be released with any of them.

### The limit on trees
That includes a record that holds itself, as a tree does. But Stet can't prove that trees sort. So a release fails if the symbols are trees and you ask for a proof of code that calls this package, by a `claim` on that function or by `must not panic`.

If you need such a proof, use each tree's text as the symbol, as in `Panel<Text>.new(rows.map(row => row.map(tree => "{tree}")))`, and do the same to queries. That gives the same answers if different trees print differently, as `data` records of numbers, text and lists do.

## Unknown symbols
A symbol only matches itself, unless you name it as the unknown one when you make the panel. Then it may be in the rows and in queries.

```stet
import local/mosaic { Panel, Unknown }

fn main() {
  rows = ["ACGTTA", "AC?TGC", "TGATGC"].map(row => copy row.bytes)
  panel = Panel<u8>.new(rows, Unknown { symbol: '?', gap_limit: 2 })

  Console.print("{panel.explain("A?GTG?")}")
  Console.print(panel.fill("A?GTG?").utf8_lossy())
  Console.print(panel.fill("AC?TG?").utf8_lossy())
}
```
```text
[0..6 copied from [1]]
ACGTGC
AC?TGC
```
The last query keeps an unknown, because the one row that matches it is unknown there too.

A *gap* is a whole unbroken run of unknowns in one stored row. A row shares a stretch if it *agrees* with the query at each position, which it does in just these cases:
1. The query is unknown there, whatever the row has.
2. Both have the same known symbol.
3. The row is in a gap no longer than `gap_limit`, and another row has the query's symbol there.

**You have to choose the gap limit,** and there's no default. It keeps a nearly blank row from passing as the source of everything. Make it about as long as the runs of failed calls in your good rows. At 0, a row's unknown never stands in for a known symbol. It limits each gap, and not how many a row has, and it doesn't apply to the query.

- Matches and mosaics follow the same rules as above. Unknown positions count toward a match's size.
- A known symbol that no row has at its position is new, even if some rows are unknown there. An unknown is only new if the panel has no rows.
- For each unknown, `fill` takes the rows of every match that covers it and has at least `min_size`, and ignores those that are unknown there. If some are left and they all have the same symbol, it writes that. Otherwise the position stays unknown. Each position is decided from the query as it was given.
- An unknown between two new symbols is a match of its own, with every row. Raise `min_size` to fill only from longer matches.
- With no rows, or no unknown symbol, `fill` returns the query unchanged.

## Leaving rows out
A stored row matches itself, which says nothing about where it came from or what's in its holes. So leave it out, and ask the others. This works with or without an unknown symbol, and for any query.

```stet
import local/mosaic { Panel, Unknown }

fn main() {
  rows = ["A?GTCA", "ACGTTC", "TCGTCC"].map(row => copy row.bytes)
  panel = Panel<u8>.new(rows, Unknown { symbol: '?', gap_limit: 1 })

  variety = panel.rows()[0]
  others = panel.without([0])
  for found in others.longest_matches(variety) { Console.print("match {found}") }
  for piece in others.explain(variety) { Console.print("piece {piece}") }
  Console.print(others.fill(variety).utf8_lossy())
}
```
```text
match 0..4 shared with [1]
match 1..5 shared with [2]
piece 0..1 copied from [1]
piece 1..5 copied from [2]
piece 5..6 copied from []
ACGTCA
```
**A copied piece names no row if only rows that were left out have its symbol,** as with the last `A` here. It isn't new, since the panel has it. Such a piece is one symbol long, and `source == :copied([])` tests for it. If every row is left out, an unknown is such a piece too.

- Otherwise the answers are those of a second panel of the other rows, but the rows keep their numbers. So a gap only stands in for a symbol that one of the other rows has.
- Rows are left out by number, so an identical row under another number still counts. The numbers may come in any order, and may repeat.
- `NoSuchRow { row, row_count }` gives the first number in the list that the panel has no row for, which may be a negative one. That's refused before any query is looked at. A query of the wrong length fails with `WrongSize`, even if every row is left out.
- A selection borrows the panel and doesn't change it. You can have several at once, and ask each any number of queries.

## Memory
| What | What it takes, beside the rows themselves |
|-|-|
| A panel without an unknown symbol | It takes 4 bytes for each stored symbol, 4 more for each row, and about 32 for each position, which is the larger part if there are under 8 rows. While it's being built, it also needs 6 bytes and a copy of one symbol for each row. |
| A panel with an unknown symbol | It takes 1 byte for each stored symbol, however short the rows are. A call needs about 25 bytes for each row, and its answer. `fill` holds the list of matches too. |
| A selection from `without` | It takes 1 byte for each of the panel's rows. |
| An answer | It takes up to 48 bytes for each match or piece, in a list that may have as much room again to spare, and 8 bytes for each row that it names. Rows that are left out add nothing to that. |

At worst a query's answers name half the rows at every position, and are as large as a panel without an unknown symbol.

## Speed
On 2,000 related rows of 10,000 bytes, building takes a fraction of a second. A call takes about a millisecond, or up to about a tenth of a second with an unknown symbol. [TIMES.md](TIMES.md) has more measurements. Three cases are slower than you might expect:
- **An unknown symbol slows every call,** even for a query that has no unknowns. Matching or filling every row of such a panel by all the others takes minutes.
- **Thousands of long matches that overlap are slow to list** if there's no unknown symbol. Each is read in full, so `longest_matches` can then be slower than a plain scan of every row. `explain` isn't affected, since pieces don't overlap.
- **Keeping a dozen rows out of thousands is slower than keeping ten,** by ten times or more, if there's no unknown symbol. The reason is under "With rows left out" below.

On 2,000 rows of 10,000 bytes, the package has to keep to three limits on time:
- With 2% of the symbols unknown, each call answers within a second, unless thousands of long matches overlap.
- With related rows and no unknown symbol, explaining every row in turn by the others takes under a minute in all.
- With related rows, asking just two of them about every row in turn takes under 10 s for each kind of call, with or without an unknown symbol.

The rest of this section says how the work grows. Here log(n) is the number of binary digits in n, so log(1,000) is 10.

**Without an unknown symbol,** the panel has an index, which is the positional Burrows-Wheeler transform. It keeps the rows sorted at each position by their preceding symbols. A search of it compares the query with at most log(rows) rows, and a comparison reads back as far as the two agree. `explain` makes up to three searches for each piece. `longest_matches` makes one for each new symbol, and up to 3 + 2 log(its length) for each match, even one that's shorter than `min_size`. The rows that an answer names are then sorted.

**With an unknown symbol,** the rows can't be sorted for searching, so each call scans them. Building and each call take time in step with rows × positions at most, however many matches overlap and whatever the gap limit is. `explain` is often far quicker, since it only follows the rows that still share a piece. `fill` also makes two binary searches of the matches for each unknown.

**With rows left out,** `without` takes time in step with the panel's rows and the numbers that it's given.
- The limits on searches of the index still hold, if a symbol that only the rows left out have is counted as a new one. A search also steps over the rows left out that it meets, so at worst it takes time in step with their number. It compares the query with one of them over no more than a match or a piece, so a stored row is about as quick to explain as a newcomer.
- If no more than log(rows) rows are kept, which is 11 out of 2,000, a search just compares the query with each of them, and steps over nothing. So the slowest choice is a few more rows than that. `explain` still searches the whole index for each symbol that none of them has, to see whether it's new.
- A scan only reads the kept rows, so it takes time in step with kept rows × positions. If more than log(rows) are kept, it first goes through all the rows' numbers once. For each symbol that no kept row has, `explain` also reads the other rows at that position until one has it, so a new symbol costs a read of every row.

## What's proved
Stet's prover checks the rules below for every input. Anything under "What's only tested" has just been tried on some inputs.

The rules hold for all rows and queries, with any unknown symbol and gap limit or with none, given that Stet's own library is right. They're proved for nine types of symbol, which proved.stet lists: `u8`, `Int`, `Bool`, `Char`, `Text`, `(Int, Text)`, `List<Int>`, `List<Text>` and a record of two `Int`s. No proof limits time or memory.
- Each match is a stretch that some row shares with the query, and that no row extends in either direction. Without an unknown symbol, it's exact. Every such stretch of at least `min_size` is listed once, from left to right, and no shorter one is.
- A mosaic covers each position once, in order, and no mosaic has fewer pieces, counting each new symbol as one. None that has as few puts any of its cuts further to the left.
- A match or a copied piece names every row that agrees with the query over it, in ascending order, and no other.
- A known symbol is marked as new exactly when no stored row has it at that position, and an unknown exactly when there are no rows. Each new symbol is a piece of its own.
- Filling keeps the query's length and its known symbols. It writes a symbol for an unknown exactly when a row of a covering match of at least `min_size` has that symbol there, and no such row has another known one.
- With rows left out, all of that holds of the other rows, except that what's new still goes by every stored row. No answer names a row that's left out, and each symbol that filling writes is one that another row has there. If a copied piece names no row, it's one symbol long, and only rows that were left out agree with it.
- `without` leaves out just the rows that it's given. It refuses a list exactly when some number has no row, and gives the first such number and the count of rows.
- A panel gives its rows back as they were given.
- Rows are refused exactly when there are over 2^32 of them, or else when their lengths differ. That refusal names the first row that isn't as long as row 0, and gives both lengths.
- A query is refused exactly when the panel has rows of another length. The refusal gives both lengths.
- Building, searching and filling always end, and never panic, unless memory runs out.
- Without an unknown symbol, `explain` and `longest_matches` make no more searches than "Speed" says, a binary search compares the query with at most log(rows) rows, and a direct one is given no more rows than that. Only those searches, and a binary search's comparisons, are counted. How far a comparison reads isn't, and nor is stepping over rows that are left out.

## What's only tested
- **The rest of the work, and the index's memory.** test/work.py counts the work of building and of each query, on four shapes of panel, all of bytes. It fails if 128 times the rows make the same answers over 3 times as costly, or if a longer query, a longer match, more answers or more named rows cost much more than the limits above suggest. It also checks the 4 bytes for each symbol.
- **The work with an unknown symbol.** On two more shapes, test/work.py fails if 16 times the symbols make building or a call over 20 times as costly, and on one it checks the 1 byte for each symbol. The other sizes under "Memory" are measured or worked out from the code.
- **The work with rows left out.** test/work.py fails if the work grows much faster than the answers or the number of rows left out, or if 128 times the rows make it over 3 times as costly, whether one row is left out or only up to seven are kept.
- **The three limits on time.** test/large.stet fails if one is passed. It tries the limit of a second on four kinds of panel, and with one row left out. The times in TIMES.md are only measured.
- **The memory of answers and panels.** test/memory.py weighs 200 drawn answers, with none to all of the rows left out, and 200 panels of drawn shapes, all of bytes, against the figures above. That leaves out the allocator's rounding, so it also checks the real memory of four large jobs.
- **Releasing.** test/release.py releases and runs programs that use 27 types of symbol, including trees. It does the same for two with `Text`, of which one has a claim and the other says `must not panic`.
- **The comparison with a second panel.** The answers with rows left out are compared with a slow model of one. Tests also check that leaving out no rows gives the panel's own answers.
- **Other types of symbol.** `i16`, `u64`, `i128`, a `Decimal`, `(Bool, Int)`, an array, a `Box`, a `Frozen`, a record that holds text and one that holds itself are compared with a slow model, as the proved types are. Other tuples, lists and records run the same code, but nothing here tries them.
- **The printed forms** of matches, pieces and refusals have example tests.

## What's checked at run time
As it sorts each position, building checks that every row has that position and that every row's number is in range. With an unknown symbol, building checks the rows' lengths again, and a scan checks the query's. Searches also check rows' numbers and positions as they read them. For the proved types, these checks are proved never to fail.

Your release doesn't prove that again unless you say `must not panic`, so `stet add` and your release's report list those checks as places where the package could panic.
