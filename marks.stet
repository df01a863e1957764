// The rows that a search leaves out are marked in a list of Bools, by their numbers. A row past the
// end of the list is kept, so an empty list leaves none out.

import ./sharing { is_kept }

pub fn keeps(left_out: [Bool], number: Size) -> Bool {
  claim result == is_kept(number, left_out)

  number >= left_out.size or not left_out[number]
}

// Returns the numbers of the kept rows, out of `count`, in ascending order.
pub fn kept_numbers(left_out: [Bool], count: Size) -> List<Size> {
  claim lists_kept(result, left_out, count)

  numbers = List.filled_by(count, number => Size(number))
  if left_out.is_empty() { numbers } else { numbers.filter(number => keeps(left_out, number)) }
}

// Whether `numbers` has just the kept rows, out of `count`, in ascending order.
pub spec fn lists_kept(numbers: [Size], left_out: [Bool], count: Int) -> Bool {
  (every number in numbers { number < count and is_kept(number, left_out) })
    and (every number in 0..count {
      if is_kept(number, left_out) { numbers.has(number) }
    })
    and is_ascending(numbers)
}

pub spec fn is_ascending(numbers: [Size]) -> Bool {
  every j in 0..numbers.size {
    every i in 0..j { numbers[i] < numbers[j] }
  }
}
