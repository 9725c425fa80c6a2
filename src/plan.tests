// 0, then 1 beside 2 and 3 in turn, then 4.
fn sample() -> Plan {
  :sequence([:step(0), :parallel([:step(1), :sequence([:step(2), :step(3)])]), :step(4)])
}

fn open_after(done: [Int]) -> List<Size> {
  sample().open_steps(List.filled_by(5, step => done.has(step)))
}

expect sample().steps() == [0, 1, 2, 3, 4]

test "a sequence waits at one step, and parallel parts each wait at their own" {
  expect open_after([]) == [0]
  expect open_after([0]) == [1, 2]
  expect open_after([0, 2]) == [1, 3]
  expect open_after([0, 2, 3]) == [1]
  expect open_after([0, 1, 2, 3]) == [4]
  expect open_after([0, 1, 2, 3, 4]) == []
}

test "the sheet goes back to an earlier step, and then skips those that are still complete" {
  expect open_after([1, 2, 4]) == [0]
  expect open_after([0, 1, 2, 4]) == [3]
}
