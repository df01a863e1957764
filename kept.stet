// Which of a panel's rows take part in a query. Every search and every claim is given a `Kept`, and
// only this module knows how one is stored.

// `is_left_out` says which rows are kept. It has a flag for each row, except in `all_rows`. `few`
// is just a list that's made from it, so that each query of a few rows needn't look for them again.
pub type Kept { is_left_out: List<Bool>, few: List<Size>? }
  claim if @few is some(numbers) {
    lists_kept(numbers, self, @is_left_out.size) and numbers.size <= @is_left_out.size.bit_width()
  }

// Keeps every row of any panel, and takes no memory for them.
pub const all_rows = Kept { is_left_out: [], few: none }

pub data OutOfRange { number: Int }

// Keeps `row_count` rows, except those with these numbers. Fails at the first that has no row.
pub inline fn Kept.all_but(numbers: [Int], row_count: Size) -> Kept fails OutOfRange {
  claim fails == any number in numbers { not (0 <= number < row_count) }
  claim if fails OutOfRange(refusal) {
    numbers.first_where(number => not (0 <= number < row_count)) == refusal.number
  }

  claim if succeeds { result.is_for(row_count) }
  claim if succeeds {
    every number in 0..row_count { is_kept(number, result) == not numbers.has(number) }
  }

  var is_left_out = List.filled(row_count, false)
  for number in numbers {
    if not (0 <= number < row_count) { fail OutOfRange { number } }
    is_left_out[number] = true
  }

  // The kept rows aren't even looked for if too few numbers were given for them to be few, so a
  // caller who leaves out one row at a time doesn't pay for it.
  kept = Kept { is_left_out, few: none }
  limit = row_count.bit_width()
  if row_count - numbers.size > limit { return kept }
  listed = kept.list(row_count)
  if listed.size <= limit { Kept { ..kept, few: listed } } else { kept }
}

pub fn Kept.has(self, number: Size) -> Bool {
  claim result == is_kept(number, self)

  number >= @is_left_out.size or not @is_left_out[number]
}

// If this is false, every row is kept, and a search can skip asking about each one.
pub fn Kept.may_leave_out(self) -> Bool { not @is_left_out.is_empty() }

// Returns the kept rows' numbers, in ascending order.
pub fn Kept.list(self, row_count: Size) -> List<Size> {
  claim if @is_for(row_count) { lists_kept(result, self, row_count) }

  if @few is some(numbers) { return numbers }
  every_number = List.filled_by(row_count, number => Size(number))
  if @may_leave_out() { every_number.filter(number => @has(number)) } else { every_number }
}

// Returns the same list at no cost, if it has no more rows than a binary search would compare.
pub fn Kept.list_if_few(self) -> [Size]? { @few }

// The claims use these definitions, which aren't compiled.

// Whether the row with this number takes part in a search.
pub spec fn is_kept(number: Int, kept: Kept) -> Bool {
  not (0 <= number < kept.is_left_out.size and kept.is_left_out[number])
}

// Whether this can be used with a panel that has that many rows.
pub spec fn Kept.is_for(self, row_count: Int) -> Bool {
  @is_left_out.size == row_count or identical(self, all_rows)
}

// Whether `numbers` has just the kept rows, out of `count`, in ascending order.
pub spec fn lists_kept(numbers: [Size], kept: Kept, count: Int) -> Bool {
  (every number in numbers { number < count and is_kept(number, kept) })
    and (every number in 0..count {
      if is_kept(number, kept) { numbers.has(number) }
    })
    and is_ascending(numbers)
}

pub spec fn is_ascending(numbers: [Size]) -> Bool {
  every j in 0..numbers.size {
    every i in 0..j { numbers[i] < numbers[j] }
  }
}
