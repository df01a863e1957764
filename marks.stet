// The rows that a search leaves out are marked in a list of Bools, by their numbers. A row past the
// end of the list is kept, so an empty list leaves none out.

import ./sharing { is_kept }

pub fn keeps(left_out: [Bool], number: Size) -> Bool {
  claim result == is_kept(number, left_out)

  number >= left_out.size or not left_out[number]
}

// Returns the numbers of the kept rows, out of `count`, in ascending order.
pub fn kept_numbers(left_out: [Bool], count: Size) -> List<Size> {
  claim every number in result { number < count and is_kept(number, left_out) }
  claim every number in 0..count {
    if is_kept(number, left_out) { result.has(number) }
  }

  claim every i in 1..result.size { result[i - 1] < result[i] }

  numbers = List.filled_by(count, number => Size(number))
  if left_out.is_empty() { numbers } else { numbers.filter(number => keeps(left_out, number)) }
}
