// README.md's examples.
import ./mosaic { Panel, Unknown }

test "README's example prints what it shows" {
  panel = Panel<Text>.new([
    ["debug", "ipv4", "utc", "gzip"],
    ["quiet", "ipv6", "local", "gzip"],
    ["debug", "ipv6", "utc", "none"],
  ])

  query: List<Text> = ["debug", "ipv6", "local", "zstd"]
  expect "{panel.longest_matches(query)}" == "[0..2 shared with [2], 1..3 shared with [1]]"
  expect "{panel.explain(query)}" == "[0..1 copied from [0, 2], 1..3 copied from [1], 3..4 new]"
}

test "README's example of filling prints what it shows" {
  rows = ["ACGTTA", "AC?TGC", "TGATGC"].map(row => copy row.bytes)
  panel = Panel<u8>.new(rows, Unknown { symbol: '?', gap_limit: 2 })

  expect "{panel.explain("A?GTG?")}" == "[0..6 copied from [1]]"
  expect panel.fill("A?GTG?").utf8_lossy() == "ACGTGC"
  expect panel.fill("AC?TG?").utf8_lossy() == "AC?TGC"
}

test "README's example of leaving a row out prints what it shows" {
  rows = ["A?GTCA", "ACGTTC", "TCGTCC"].map(row => copy row.bytes)
  panel = Panel<u8>.new(rows, Unknown { symbol: '?', gap_limit: 1 })

  variety = panel.rows()[0]
  others = panel.without([0])
  expect "{others.longest_matches(variety)}" == "[0..4 shared with [1], 1..5 shared with [2]]"
  expect "{others.explain(variety)}"
    == "[0..1 copied from [1], 1..5 copied from [2], 5..6 copied from []]"
  expect others.explain(variety)[2].source == :copied([])
  expect others.fill(variety).utf8_lossy() == "ACGTCA"
}
