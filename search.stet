// Chooses how a query's kept rows are searched.
//
// A panel with an unknown symbol is scanned. Any other is searched by its index, or directly if few
// rows are kept. All of this is inlined, since a mosaic may make a search for each symbol.

part of mosaic

type Search<Symbol: Ordered + Key + Copy + Owned> =
  | exact(ExactSearch<Symbol>)
  | scanning(Scan<Symbol>)

// The two ways to search rows that have no unknown symbol. They give the same answers.
type ExactSearch<Symbol: Ordered + Key + Copy + Owned> =
  | indexed(read pbwt.Index<Symbol>, read Kept)
  | direct(Direct<Symbol>)

// This is the one place where a search is chosen.
inline fn Selection.search(self) -> Search<Symbol> {
  claim identical(result.rows(), @panel.rows())
  claim identical(result.unknown(), @panel.unknown())
  claim identical(result.kept(), @kept)

  // A direct search compares no more rows than a binary one may.
  claim if result is :exact(:direct(few)) { few.numbers.size <= pbwt.halvings(few.rows.size) }

  match @panel.store {
    :scanned(table) => :scanning(Scan<Symbol>.new(table, @kept))
    :indexed(index) => {
      numbers = @kept.list_if_few() else return :exact(:indexed(index, @kept))
      proof pbwt.halvings_are_bits(index.rows.size)
      :exact(:direct(Direct<Symbol>.new(index.rows, @kept, numbers)))
    }
  }
}

// Returns the start of the longest stretch up to `end` that a kept row shares with the query. If
// that's before `end`, the list has the kept rows that share it.
inline fn Search.longest_up_to(self, query: [Symbol], end: Size) -> (Size, List<Size>) {
  spec rows = @rows()
  spec unknown = @unknown()
  spec kept = @kept()
  require fits(@rows(), query), end <= query.size
  claim result.0 <= end and not is_shared(rows, query, result.0 - 1, end, unknown, kept)
  claim if result.0 < end {
    result.1.size > 0 and names_sharers(result.1, rows, query, result.0, end, unknown, kept)
  }

  match self {
    :exact(search) => {
      start = search.earliest_start(query, end)
      (start, if start < end { search.rows_sharing(query, start, end) } else { [] })
    }
    :scanning(search) => search.longest_up_to(query, end)
  }
}

inline fn Search.rows(self) -> [List<Symbol>] {
  match self {
    :exact(search) => search.rows()
    :scanning(search) => search.table.rows
  }
}

inline fn ExactSearch.rows(self) -> [List<Symbol>] {
  match self {
    :indexed(index, _) => index.rows
    :direct(few) => few.rows
  }
}

inline fn ExactSearch.earliest_start(self, query: [Symbol], end: Size) -> Size {
  match self {
    :indexed(index, kept) => index.earliest_start(query, end, kept)
    :direct(few) => few.earliest_start(query, end)
  }
}

inline fn ExactSearch.latest_end(self, query: [Symbol], start: Size, known_end: Size) -> Size {
  match self {
    :indexed(index, kept) => index.latest_end(query, start, known_end, kept)
    :direct(few) => few.latest_end(query, start, known_end)
  }
}

inline fn ExactSearch.rows_sharing(self, query: [Symbol], start: Size, end: Size) -> List<Size> {
  match self {
    :indexed(index, kept) => index.rows_sharing(query, start, end, kept)
    :direct(few) => few.rows_sharing(query, start, end)
  }
}

// The claims use these definitions, which aren't compiled.

spec fn Search.unknown(self) -> UnknownRule<Symbol>? {
  if self is :scanning(search) { search.table.unknown.rule() } else { none }
}

spec fn Search.kept(self) -> Kept {
  match self {
    :exact(search) => search.kept()
    :scanning(search) => search.kept
  }
}

spec fn ExactSearch.kept(self) -> Kept {
  match self {
    :indexed(_, kept) => kept
    :direct(few) => few.kept
  }
}

// How many searches a call has made so far. Scans aren't counted.
spec fn searches() -> Int { pbwt.searches() + direct.searches() }
