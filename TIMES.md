# Measured times
These times show what to expect, and will differ on your machine. [README.md](README.md#speed) has the limits, and the advice that follows from them. To measure the tables again, run `stet build test/large.stet -o tmp/large` and then `tmp/large`.

Each panel holds about 20 million bytes. Related rows copy long stretches from each other. A number after a time is how many matches or pieces were found.

## Without an unknown symbol
| Rows × positions | Building | `longest_matches` | `explain` |
|-|-|-|-|
| 2,000 × 10,000, related | 200 ms | 0.5 ms for 44 | 0.1 ms for 26 |
| 2,000 × 10,000, random bits | 150 ms | 17 ms for 4,149 | 2 ms for 893 |
| 40 × 500,000, related | 210 ms | 4 ms for 1,525 | 1 ms for 884 |
| 3,162 × 6,326, with every match overlapping the others | 160 ms | 21 ms for 3,162 | 0.02 ms for 4 |

With the last shape, but `Text` symbols, `longest_matches` takes about 2 s, where a plain scan of every row takes 0.1 s.

## With an unknown symbol
Here 2% of the rows' and the query's bytes are unknown.

| Rows × positions | Building | `longest_matches` | `explain` | `fill` |
|-|-|-|-|-|
| 2,000 × 10,000, related | 20 ms | 65 ms for 42 | 2 ms for 20 | 65 ms |
| 2,000 × 10,000, random bytes | 25 ms | 70 ms for 7,924 | 40 ms for 5,446 | 70 ms |
| 100,000 × 200, related | 20 ms | 150 ms for 1 | 7 ms for 1 | 150 ms |
| 3,162 × 6,326, with thousands of matches overlapping | 20 ms | 130 ms for 2,850 | 35 ms for 4 | 130 ms |

## With rows left out
These rows are related, and have no unknown symbol.

| Rows × positions | Building, and explaining every row by the others | `explain`, with all but ten rows left out |
|-|-|-|
| 2,000 × 10,000 | 0.4 s for 31,275 pieces | 0.4 ms for 1,834 |
| 20,000 × 200 | 0.13 s for 23,137 pieces | 0.04 ms for 49 |
| 40 × 500,000 | 1 s for 1,102,105 pieces | 40 ms for 76,429 |

The rest are for 2,000 related rows of 10,000. Without an unknown symbol, a call takes about 0.5 ms with 11 rows kept, and 5 to 10 ms with 12.

With an unknown symbol, `longest_matches` or `fill` takes about 55 ms with one row left out, 4 ms with 100 kept and 0.5 ms with ten kept, and `explain` takes up to about 2 ms. So matching or filling every row by all the others takes about 2 minutes.

Asking just rows 0 and 1 about each row in turn took this long in all:

| Unknown symbol | `longest_matches` | `explain` | `fill` |
|-|-|-|-|
| None | 0.4 s | 1 s | Nothing to fill |
| 2% of the symbols | 0.6 s | 0.7 s | 0.7 s |
