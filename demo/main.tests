import system { FakeLog, FakeStdout }

test "Bo's new holiday waits for Ann's repricing"
    with Console = FakeStdout.new(), Log = FakeLog.new() {
  expect main() == 0
  expect Console.out.utf8_lossy().lines() == [
    "Ann holds every July beach holiday, as request 1.",
    `Bo waits, because request 1 holds {day: 210, kind: beach, hotel: Seaview, price: 100}.`,
    `Ann may reprice {day: 212, kind: beach, hotel: Dunes, price: 900}.`,
    "Ann may not move it: no write lock covers the record after the change, "
      + `{day: 213, kind: beach, hotel: Dunes, price: 900}.`,
    `Bo may add {day: 210, kind: beach, hotel: Seaview, price: 1200}.`,
  ]
}
