// Chooses how a query's kept rows are searched.
//
// All of this is inlined. A mosaic may have a piece for each symbol, and a panel's own calls then
// don't pay for the choice, or for tests of rows that are left out.

part of mosaic

// The two ways to search rows that have no unknown symbol. They give the same answers.
type ExactSearch<Symbol: Ordered + Key + Copy + Owned> =
  | indexed(read pbwt.Index<Symbol>, read Kept)
  | direct(Direct<Symbol>)

inline fn exact_search<Symbol: Ordered + Key + Copy + Owned>(
  index: pbwt.Index<Symbol>,
  kept: Kept,
) -> ExactSearch<Symbol> {
  proved require kept.is_for(index.rows.size)

  few = kept.list_if_few() else return :indexed(index, kept)
  :direct(Direct<Symbol>.new(index.rows, kept, few))
}

inline fn ExactSearch.rows(self) -> [List<Symbol>] {
  match self {
    :indexed(index, _) => index.rows
    :direct(few) => few.rows
  }
}

inline fn ExactSearch.earliest_start(self, query: [Symbol], end: Size) -> Size {
  match self {
    :indexed(index, kept) => index.earliest_start(query, end, kept)
    :direct(few) => few.earliest_start(query, end)
  }
}

inline fn ExactSearch.latest_end(self, query: [Symbol], start: Size, known_end: Size) -> Size {
  match self {
    :indexed(index, kept) => index.latest_end(query, start, known_end, kept)
    :direct(few) => few.latest_end(query, start, known_end)
  }
}

inline fn ExactSearch.rows_sharing(self, query: [Symbol], start: Size, end: Size) -> List<Size> {
  match self {
    :indexed(index, kept) => index.rows_sharing(query, start, end, kept)
    :direct(few) => few.rows_sharing(query, start, end)
  }
}

// The claims use these definitions, which aren't compiled.

spec fn ExactSearch.kept(self) -> Kept {
  match self {
    :indexed(_, kept) => kept
    :direct(few) => few.kept
  }
}

// How many searches a call has made so far. Scans aren't counted.
spec fn searches() -> Int { pbwt.searches() + direct.searches() }
