// Why a possible record's point says all that the record does.

part of schema

// Its names are distinct, and there are enough of them.
internal proof fn Schema.has_every_field(self, record: Record, field: Int) {
  require @is_possible(record), 0 <= field < @universe.size
  claim @has_value_for(record, field)

  places = range_list(0, record.values.size)

  pigeonhole_in_range(places, at => @field_at(record, at), 0, @universe.size)
}

internal proof fn Schema.has_point_for(self, record: Record) {
  require @is_possible(record)
  claim @is_point_of(@point_for(record), record)
}

internal proof fn Schema.point_is_possible(self, record: Record, point: [Coordinate]) {
  require @is_possible(record), @is_point_of(point, record)
  claim is_inside(point, @universe)

  prove every field in 0..point.size { @universe[field].has(point[field]) } by {
    @has_every_field(record, field)
  }
}

internal proof fn Schema.point_has_no_spare(self, record: Record, point: [Coordinate]) {
  require @is_possible(record), @is_point_of(point, record)
  claim not @has_spare(point)

  prove every field in 0..point.size { @has_value_for(record, field) } by {
    @has_every_field(record, field)
  }
}

proof fn Schema.same_value(self, record: Record, point: [Coordinate], name: Str) {
  require @is_possible(record), @is_point_of(point, record)
  claim record.values.has(name) == (@field_named(name) is not none)
  claim if record.values.get(name) is some(value) {
    @located(name, value) is some((field, at)) and point[field] == at
  }

  if @field_named(name) is some(field) { @has_every_field(record, field) }
}

internal proof fn Schema.same_number(self, record: Record, point: [Coordinate], name: Str) {
  require @is_possible(record), @is_point_of(point, record)
  claim @number_in(point, name) == record.number_named(name)

  @same_value(record, point, name)
}

internal proof fn Schema.same_category(
  self,
  record: Record,
  point: [Coordinate],
  name: Str,
  category: Str,
) {
  require @is_possible(record), @is_point_of(point, record)
  claim @has_category(point, name, category)
    == (record.values.get(name) is some(:category(value)) and value == category)

  @same_value(record, point, name)
}
