// Short ways to write panels and answers in examples. Each letter is a symbol.
import ./mosaic { Match, Panel, Piece, Unknown }

pub fn panel_of(rows: [Str]) -> Panel<u8> { Panel<u8>.new(rows.map(row => copy row.bytes)) }

pub fn with_gaps(rows: [Str], gap_limit: Size = 1) -> Panel<u8> {
  Panel<u8>.new(rows.map(row => copy row.bytes), Unknown { symbol: '?', gap_limit })
}

pub fn copied(start: Size, end: Size, take rows: List<Size>) -> Piece {
  Piece { start, end, source: :copied(rows) }
}

pub fn new_at(position: Size) -> Piece {
  Piece { start: position, end: position + 1, source: :new }
}

pub fn stretch(start: Size, end: Size, take rows: List<Size>) -> Match {
  Match { start, end, rows }
}

pub fn filled(panel: Panel<u8>, query: Str, min_size: Size = 1) -> Text {
  panel.fill(query, min_size).utf8_lossy()
}
