// A record as a caller sees it, with its fields and categories by name.

pub type Value = number(Int) | category(Text)

// Two records are equal if they have the same values, in any order.
pub data Record { values: Map<Text, Value> }

// If a field is given twice, the last value is kept.
pub fn Record.new(take values: List<(Text, Value)>) -> Record {
  Record { values: Map.of_pairs(values) }
}

// Returns none if the record has no such field, or if that isn't a number.
pub fn Record.number(self, field: Str) -> Int? {
  if @values.get(field) is some(:number(number)) { number } else { none }
}

// The same, for claims.
internal spec fn Record.number_named(self, field: Str) -> Int? {
  if @values.get(field) is some(:number(number)) { number } else { none }
}

// Returns none if the record has no such field, or if that isn't a category.
pub fn Record.category(self, field: Str) -> Str? {
  if @values.get(field) is some(:category(name)) { name } else { none }
}

// Returns a copy of the record in which one field has a new value.
pub fn Record.updated(self, field: Str, take value: Value) -> Record {
  var values = copy @values
  values[field] = value
  Record { values }
}

Record is Shown {
  fn text(self) -> Text {
    parts = @values.map((field, value) => match value {
      :number(number) => "{field}: {number}"
      :category(name) => "{field}: {name}"
    })

    "\{{parts.join(", ")}}"
  }
}
