// A generic function is only proved for the types that it's used with, so this file uses the
// package with each kind of symbol that README.md offers. The package's users can't import it.
import ./mosaic { Match, Panel, Piece }

pub data Job<Symbol> { rows: List<List<Symbol>>, query: List<Symbol>, min_size: Size }
pub data Answers { matches: List<Match>, pieces: List<Piece> }

fn answer<Symbol: Ordered + Key + Copy + Owned>(job: Job<Symbol>) -> Answers {
  panel = Panel<Symbol>.new(job.rows)
  Answers {
    matches: panel.longest_matches(job.query, job.min_size),
    pieces: panel.explain(job.query),
  }
}

pub data Version { major: Int, minor: Int }
Version is Ordered

pub fn with_bytes(job: Job<u8>) -> Answers { answer(job) }
pub fn with_integers(job: Job<Int>) -> Answers { answer(job) }
pub fn with_bools(job: Job<Bool>) -> Answers { answer(job) }
pub fn with_chars(job: Job<Char>) -> Answers { answer(job) }
pub fn with_text(job: Job<Text>) -> Answers { answer(job) }
pub fn with_tuples(job: Job<(Int, Text)>) -> Answers { answer(job) }
pub fn with_records(job: Job<Version>) -> Answers { answer(job) }
pub fn with_integer_lists(job: Job<List<Int>>) -> Answers { answer(job) }
pub fn with_text_lists(job: Job<List<Text>>) -> Answers { answer(job) }
