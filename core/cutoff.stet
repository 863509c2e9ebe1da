// Which requests a search is about.

must only panic explicitly

// The numbers before a limit, apart from any that are excused. Only a growth excuses any.
pub data Cutoff { limit: Int, excused: Frozen<Set<Int>>? = none }

pub inline fn Cutoff.admits(self, number: Int) -> Bool {
  number < @limit and not (@excused is some(excused) and excused.has(number))
}
