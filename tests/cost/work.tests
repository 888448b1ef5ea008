// Work is counted in the test runner's steps, which are the same on every machine.

import runtime

pub fn work_of<E>(call: fn() fails E) -> Int fails E {
  before = steps_so_far()
  call()
  steps_so_far() - before
}

fn steps_so_far() -> Int {
  runtime.read(:test_steps) else panic("a test counts its steps")
}
