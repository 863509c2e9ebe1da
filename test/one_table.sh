#!/bin/sh
# Each `with` has locks of its own, so a program that provides one table twice mustn't build.
set -eu

program=tmp/one_table.stet
status=0
mkdir -p tmp
trap 'rm -f "$program"' EXIT

# Checks a program that makes a table and then runs the given lines.
check() {
  cat > "$program" <<END
import cores
import tasks
import predlocks { Field, LockTable, Locks, Schema }

fn write_day() {
  _grant = predlocks.acquire([:writing(:exactly("day", 1))])
  _ = tasks.sleep(1s)
}

fn main() {
  table = LockTable(Schema([Field { name: "day", domain: :range(1, 365) }]))
  $1
}
END
  stet check "$program" 2>&1
}

# Takes the code of the error, and the lines.
expect_refused() {
  if report=$(check "$2") || ! echo "$report" | grep -qF "($1): 1 error"; then
    printf 'This should be refused with %s: %s\n%s\n' "$1" "$2" "$report"
    status=1
  fi
}

check 'with Locks = table { cores.each(2, _ => write_day()) }'
expect_refused move-borrowed 'tasks.each_index(2, _ => { with Locks = table { write_day() } })'
expect_refused move-borrowed 'cores.each(2, _ => { with Locks = table { write_day() } })'
expect_refused use-after-move 'for _ in 0..2 { with Locks = table { write_day() } }'
expect_refused use-after-move 'with Locks = table { with Locks = table { write_day() } }'
expect_refused unmet-trait 'with Locks = copy table { with Locks = table { write_day() } }'
exit $status
