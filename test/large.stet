// Sizes at which comparing every pair of requests or boxes would take far too long.

import predlocks { Answer, Condition, Field, LockTable, Locks, Schema }
import tasks
import ./helpers/ids { with_id }

const count = 100_000

fn write_id(id: Int) -> Answer { predlocks.request([:writing(:exactly("id", id))]) }

// Each holder in turn is what the wide request waits for.
fn wide_request_behind_many_holders() {
  var holders = Deque<Answer>()
  for number in 0..count { holders.push_back(write_id(number * 2)) }

  even_ids = Condition.any_of(List.filled_by(count, number => :exactly("id", number * 2)))
  var answer = predlocks.request([:writing(:all_of([even_ids, even_ids]))])
  for number in 0..count {
    :waiting(wait) = take answer else panic("it was granted over a holder")
    if wait.conflict.sample != with_id(number * 2) { panic("the sample isn't the first id held") }
    _ = holders.pop_front()
    answer = wait.poll()
  }

  :granted(grant) = take answer else panic("nothing is in its way")
  for number in 1..count {
    grant.check_update(with_id(number * 2 - 2), with_id(number * 2))
  }

  grant.check_write(with_id(1)) catch predlocks.Denial(_) { return }
  panic("an odd id was allowed")
}

fn long_queue() {
  first = write_id(7)
  var queue = Deque<predlocks.Wait>()
  for _ in 0..count {
    :waiting(wait) = write_id(7) else panic("it overtook the queue")
    queue.push_back(wait)
  }

  _ = take first
  while queue.pop_front() is some(wait) { wait.until_granted(0s).release() }
}

// Each level is one more conjunction inside an alternative.
fn deep_condition() {
  var condition = Condition.exactly("id", 0)
  for level in 1..=1000 {
    condition = :any_of([:all_of([condition, :at_least("id", 0)]), :exactly("id", level)])
  }

  predlocks.acquire([:writing(condition)], 0s).check_update(with_id(0), with_id(1000))
}

// There's no "not", so each id that's left out is a pair of alternatives.
fn all_but_many_ids() {
  others = Condition.all_of(List.filled_by(count, number => {
    Condition.any_of([:at_most("id", number * 2 - 1), :at_least("id", number * 2 + 1)])
  }))

  grant = predlocks.acquire([:writing(others)], 0s)
  for id in 0..count * 2 {
    if (write_id(id) is :granted(_)) != (id % 2 == 0) { panic("just the even ids are left free") }
  }

  grant.release()
}

fn main() {
  schema = Schema([Field { name: "id", domain: :range(Int.min_value(), Int.max_value()) }])
  with Locks = LockTable(schema) {
    wide_request_behind_many_holders()
    long_queue()
    deep_condition()
    tasks.isolated(limits: tasks.Limits { cpu: :total(30s) }, all_but_many_ids)
  }
}
