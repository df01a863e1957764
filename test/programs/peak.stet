// Does the job that its argument names, so that memory.py can read the peak memory of each alone.
import mosaic { Match, Panel, Piece, Unknown }
import random
import ../shared_inputs { all_but_first, related }

// Every row shares each 0 of the query, but only row 0 is asked.
fn keep_answers_from_one_row(as_mosaics: Bool) {
  panel = Panel<u8>.new(List.filled(2000, List.filled(10_000, u8(0))))
  first = panel.without(all_but_first(1, panel.rows().size))
  query = List.filled_by(10_000, at => u8(at % 2))
  if as_mosaics {
    mosaics = List.filled_by(20, _ => first.explain(query))
    expected = List.filled_by(10_000, at => {
      Piece { start: at, end: at + 1, source: if at % 2 == 0 { :copied([0]) } else { :new } }
    })

    if mosaics.any(pieces => pieces != expected) { panic("a mosaic is wrong") }
  } else {
    lists = List.filled_by(20, _ => first.longest_matches(query))
    expected = List.filled_by(5000, i => Match { start: 2 * i, end: 2 * i + 1, rows: [0] })
    if lists.any(matches => matches != expected) { panic("a list of matches is wrong") }
  }
}

fn keep_mosaics_from_founders() {
  var rng = random.new(1)
  panel = Panel<u8>.new(related(2000, 10_000, edit rng))
  founders = panel.without(all_but_first(10, panel.rows().size))
  mosaics = panel.rows()[1500..].map(row => founders.explain(row))
  Console.print("{mosaics.sum(pieces => pieces.size)} pieces")
}

// Short rows, as from a survey.
fn survey() -> List<List<u8>> { List.filled_by(2_000_000, i => List.filled(10, u8(i % 5))) }

fn print_sum(rows: [List<u8>]) { Console.print("{rows.sum(row => Int(row[9]))}") }

fn main() {
  [job] = Env.args() else panic("name one job")
  match job {
    "mosaics from one row" => keep_answers_from_one_row(true)
    "matches from one row" => keep_answers_from_one_row(false)
    "mosaics from ten founders" => keep_mosaics_from_founders()
    "short rows" => print_sum(survey())
    "short rows in a panel" =>
      print_sum(Panel<u8>.new(survey(), Unknown { symbol: '?', gap_limit: 2 }).rows())
    else => panic("there's no such job")
  }
}
