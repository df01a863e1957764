// A generic function is only proved for the types that it's used with, so this file uses the
// package with each kind of symbol that README.md offers. The package's users can't import it.

// This covers every module of the package. In one that users import, it would make their releases
// prove the index sorted for their own symbols, and the prover doesn't know that trees sort.
must only panic explicitly

import ./mosaic { Match, Panel, Piece, Unknown }

pub data Job<Symbol> {
  rows: List<List<Symbol>>,
  unknown: Unknown<Symbol>?,
  query: List<Symbol>,
  min_size: Size,
  left_out: List<Int>?,
}

pub data Answers<Symbol> { matches: List<Match>, pieces: List<Piece>, filled: List<Symbol> }

fn answer<Symbol: Ordered + Key + Copy + Owned>(job: Job<Symbol>) -> Answers<Symbol> {
  panel = Panel<Symbol>.new(job.rows, job.unknown)
  if job.left_out is some(numbers) {
    others = panel.without(numbers)
    return Answers {
      matches: others.longest_matches(job.query, job.min_size),
      pieces: others.explain(job.query),
      filled: others.fill(job.query, job.min_size),
    }
  }

  Answers {
    matches: panel.longest_matches(job.query, job.min_size),
    pieces: panel.explain(job.query),
    filled: panel.fill(job.query, job.min_size),
  }
}

pub data Version { major: Int, minor: Int }
Version is Ordered

pub fn with_bytes(job: Job<u8>) -> Answers<u8> { answer(job) }
pub fn with_integers(job: Job<Int>) -> Answers<Int> { answer(job) }
pub fn with_bools(job: Job<Bool>) -> Answers<Bool> { answer(job) }
pub fn with_chars(job: Job<Char>) -> Answers<Char> { answer(job) }
pub fn with_text(job: Job<Text>) -> Answers<Text> { answer(job) }
pub fn with_tuples(job: Job<(Int, Text)>) -> Answers<(Int, Text)> { answer(job) }
pub fn with_records(job: Job<Version>) -> Answers<Version> { answer(job) }
pub fn with_integer_lists(job: Job<List<Int>>) -> Answers<List<Int>> { answer(job) }
pub fn with_text_lists(job: Job<List<Text>>) -> Answers<List<Text>> { answer(job) }
