// Tries each kind of symbol, by example and against the slow model.
import random
import ./cases { Case, expect_spelled_same_as_model, relatives, some_numbers }
import ./mosaic { Panel, Unknown }
import ./shorthand { copied, new_at }

test "symbols can be text" {
  panel = Panel<Text>.new([["debug", "ipv4", "utc"], ["quiet", "ipv6", "local"]])
  expect panel.explain(["debug", "ipv6", "local"]) == [copied(0, 1, [0]), copied(1, 3, [1])]
}

data Version { major: Int, minor: Int }
Version is Ordered

test "symbols can be records" {
  first = Version { major: 1, minor: 9 }
  second = Version { major: 2, minor: 0 }
  panel = Panel<Version>.new([[second, second, first], [first, first, first]])
  expect panel.explain([second, first, second]) == [copied(0, 1, [0]), copied(1, 2, [1]), new_at(2)]
}

test "symbols can be lists" {
  panel = Panel<List<Text>>.new([[["a", "b"], []], [["a"], ["b"]]])
  expect panel.explain([["a"], []]) == [copied(0, 1, [1]), copied(1, 2, [0])]
}

// Spells related rows in an alphabet of distinct symbols, with and without an unknown one.
fn expect_alphabet_works<Symbol: Ordered + Key + Copy + Owned>(alphabet: [Symbol], seed: u32) {
  var rng = random.new(seed)
  var rows = relatives(1 + rng.below(50), rng.below(40), alphabet.size, edit rng)
  query = rows.pop() else panic("there's at least one")
  case = Case { rows, query, left_out: some_numbers(rows.size, edit rng) }
  unknown = Unknown { symbol: rng.below(alphabet.size), gap_limit: rng.below(4) }

  expect_spelled_same_as_model(case, number => alphabet[number])
  expect_spelled_same_as_model(Case { ..case, unknown }, number => alphabet[number])
}

test "Bool symbols agree with the model" (seed: u32) {
  expect_alphabet_works<Bool>([true, false], seed)
}

test "Char symbols agree with the model" (seed: u32) {
  expect_alphabet_works<Char>(['a', 'A', '\u{0}', 'é', '\u{161}', '\u{10FFFF}'], seed)
}

test "integer symbols at the ends of their ranges agree with the model" (seed: u32) {
  expect_alphabet_works<u8>([255, 0, 128, 127], seed)
  expect_alphabet_works<i16>([-1, 255, 256, -32768, 32767], seed)
  expect_alphabet_works<u64>([1 << 63, 0, 1 << 32, 0xffff_ffff_ffff_ffff], seed)
  expect_alphabet_works<Int>([Int.max_value(), 0, -1, Int.min_value()], seed)
}

test "text symbols agree with the model" (seed: u32) {
  long = "a".repeat(40)
  expect_alphabet_works<Text>(["a", "", "a\u{0}", "é", "e\u{301}", long + "b", long + "a"], seed)
}

test "tuple symbols agree with the model" (seed: u32) {
  expect_alphabet_works<(Int, Text)>([(1, "a"), (0, "b"), (1, ""), (0, "a"), (-1, "b")], seed)

  // These have padding between their parts, which mustn't be compared.
  expect_alphabet_works<(Bool, Int)>([(true, 0), (false, 1), (true, 1), (false, -1)], seed)
}

data Allele { name: Text, copies: u8 }
Allele is Ordered

test "record symbols agree with the model" (seed: u32) {
  versions = [(2, 0), (1, 9), (1, 0), (0, 1)].map(((major, minor)) => Version { major, minor })
  expect_alphabet_works(versions, seed)

  alleles = [("b", 1), ("a", 2), ("b", 0), ("", 2)].map(((name, copies)) => {
    Allele { name, copies: u8(copies) }
  })

  expect_alphabet_works(alleles, seed)
}

test "list symbols agree with the model" (seed: u32) {
  expect_alphabet_works<List<Int>>([[1], [], [0, 2], [0], [1, 0], [-1]], seed)
  expect_alphabet_works<List<Text>>([["ab"], ["a", "b"], [""], [], ["a"], ["", "ab"]], seed)
}

type Price = Decimal(2)

test "wide integers, decimals and arrays agree with the model" (seed: u32) {
  expect_alphabet_works<i128>([i128(1) << 100, 0, -1, i128(1) << 64], seed)
  expect_alphabet_works<Price>([1.00, 0.01, -1.00], seed)
  expect_alphabet_works<[u8; 3]>([[0, 0, 1], [1, 0, 0], [0, 1, 0], [255, 0, 0]], seed)
}

data Tree { value: Int, branches: List<Tree> }
Tree is Ordered

fn tree(value: Int, take branches: List<Tree> = []) -> Tree { Tree { value, branches } }

test "symbols behind pointers are compared by what they hold" (seed: u32) {
  expect_alphabet_works<Box<Int>>([Box.of(1), Box.of(0), Box.of(-1)], seed)
  expect_alphabet_works<Frozen<Int>>([Frozen.of(1), Frozen.of(0), Frozen.of(-1)], seed)
  expect_alphabet_works<Tree>([tree(1), tree(1, [tree(0)]), tree(0), tree(1, [tree(1)])], seed)

  // Copies of a Frozen share one pointer, but these two don't.
  expect Panel<Frozen<Int>>.new([[Frozen.of(1)]]).explain([Frozen.of(1)]) == [copied(0, 1, [0])]
}
