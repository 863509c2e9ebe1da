// Which requests a search is about.

must only panic explicitly

// The numbers before a limit, apart from any that are excused. Only a growth excuses any.
pub data Cutoff { limit: Int, excused: Frozen<Set<Int>>? = none }

pub inline fn Cutoff.admits(self, number: Int) -> Bool {
  claim if @excused is none { result == (number < @limit) }

  number < @limit and not (@excused is some(excused) and is_among(excused, number))
}

// If the lookup is written in `admits`, the index's search loses its version for AVX-512.
fn is_among(numbers: Set<Int>, number: Int) -> Bool { numbers.has(number) }
