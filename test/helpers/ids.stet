// Shorthand for tables that have a field named id.

import predlocks { Condition, Field, Lock, Record, Schema }

// Each of the fields may be from 1 to 1,000,000.
pub fn schema_of(names: [Str]) -> Schema {
  Schema(names.map(name => Field { name, domain: :range(1, 1_000_000) }))
}

pub fn with_id(id: Int) -> Record { Record([("id", :number(id))]) }

pub fn reading(first: Int, last: Int) -> Lock { :reading(:between("id", first, last)) }

pub fn writing(first: Int, last: Int) -> Lock { :writing(:between("id", first, last)) }

// Matches one id, and one value of another field.
pub fn just(id: Int, name: Str, value: Int) -> Condition {
  :all_of([:exactly("id", id), :exactly(name, value)])
}

// Matches this many even values of the field, from 2 on, and takes a box for each.
pub fn even(name: Str, count: Size) -> Condition {
  :any_of(List.filled_by(count, at => :exactly(name, at * 2 + 2)))
}
