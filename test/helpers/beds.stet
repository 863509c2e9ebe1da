// Counts of beds that threads share. Reading and setting one are separate calls, so only the
// predicate locks keep beds from being lost or counted twice.

pub const beds_per_day = 100

pub data WrongTotal { total: Int }

pub type Calendar { beds: List<Int> }

pub locked port Beds = Calendar { on, set }

pub fn Calendar.new(day_count: Size) -> Calendar {
  Calendar { beds: List.filled(day_count, beds_per_day) }
}

pub fn Calendar.on(self, day: Int) -> Int { @beds[day] }

pub fn Calendar.set(edit self, day: Int, beds: Int) { @beds[day] = beds }
