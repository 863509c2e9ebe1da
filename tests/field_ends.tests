// Growths and narrowings that reach the first and last values of a field.

import predlocks { Condition, Conflict, Denial, Field, LockTable, Locks, Record, Schema }
import ./calendar { expect_growth_to_wait, expect_wait, hold, is_free }

fn everything() -> Condition { :all_of([]) }

fn held_by(blocker: Int, take sample: Record) -> Conflict {
  Conflict { blocker, is_blocker_waiting: false, sample }
}

fn with_id(id: Int) -> Record { Record([("id", :number(id))]) }

test "a grant grows to the least and the greatest 64-bit integers, and narrows to them" {
  (least, greatest) = (Int.min_value(), Int.max_value())
  with Locks = LockTable(Schema([Field { name: "id", domain: :range(least, greatest) }])) {
    var a = hold(:writing(:between("id", least + 1, greatest - 1)))
    b = hold(:reading(:exactly("id", greatest)))
    growth = expect_growth_to_wait(edit a, [:writing(everything())])
    expect growth.conflict == held_by(b.number(), with_id(greatest))
    b.release()
    expect growth.poll(edit a) is :granted

    a.narrow([:writing(:exactly("id", least)), :writing(:exactly("id", greatest))])
    expect a.check_update(with_id(least), with_id(greatest)) succeeds
    expect is_free(:writing(:exactly("id", 0)))
    expect expect_wait([:reading(:at_most("id", -1))]).conflict
      == held_by(a.number(), with_id(least))
  }
}

// Categories are kept in blocks of 64, so the 65th has one to itself.
test "a grant grows to the 65th of 65 categories, and can't narrow to it before that" {
  hotels = List.filled_by(65, number => "h{number}")
  last = Record([("hotel", :category("h64"))])
  with Locks = LockTable(Schema([Field { name: "hotel", domain: :categories(hotels) }])) {
    var a = hold(:writing(:one_of("hotel", hotels[..64])))
    expect a.narrow([:writing(everything())]) fails Denial.cannot_write(last)

    b = hold(:reading(:one_of("hotel", ["h64"])))
    growth = expect_growth_to_wait(edit a, [:writing(everything())])
    expect growth.conflict == held_by(b.number(), last)
    b.release()
    expect growth.poll(edit a) is :granted

    a.narrow([:reading(everything())])
    expect is_free(:reading(:one_of("hotel", ["h0", "h64"])))
    expect a.check_write(last) fails Denial.cannot_write(last)
  }
}
