// The rows that a search leaves out are marked in a list of Bools, by their numbers. A row past the
// end of the list is kept, so an empty list leaves none out.

import ./sharing { is_kept }

pub fn keeps(left_out: [Bool], number: Size) -> Bool {
  claim result == is_kept(number, left_out)

  number >= left_out.size or not left_out[number]
}
