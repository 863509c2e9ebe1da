// Lets one thread act while another is in the call that's being timed.

import tasks

pub type Stage = before_call | in_call | after_call | over

pub type Signal { stage: Stage = :before_call }

pub locked port Signals = Signal { set, get }

pub fn Signal.new() -> Signal { Signal {} }

pub fn Signal.set(edit self, stage: Stage) { @stage = stage }

pub fn Signal.get(self) -> Stage { @stage }

pub fn sleep_during(stage: Stage) {
  while Signals.get() == stage and tasks.sleep(1ms) is :woke {}
}
