// A generic function is only proved for the types that it's used with, so this file uses the
// package with bytes, integers and text. The package's users can't import it.
import ./mosaic { Match, Panel, Piece }

pub fn with_bytes(
  take rows: List<List<u8>>,
  query: [u8],
  min_size: Size,
) -> (List<Match>, List<Piece>) {
  panel = Panel<u8>.new(rows)
  (panel.longest_matches(query, min_size), panel.explain(query))
}

pub fn with_integers(
  take rows: List<List<Int>>,
  query: [Int],
  min_size: Size,
) -> (List<Match>, List<Piece>) {
  panel = Panel<Int>.new(rows)
  (panel.longest_matches(query, min_size), panel.explain(query))
}

pub fn with_text(
  take rows: List<List<Text>>,
  query: [Text],
  min_size: Size,
) -> (List<Match>, List<Piece>) {
  panel = Panel<Text>.new(rows)
  (panel.longest_matches(query, min_size), panel.explain(query))
}
