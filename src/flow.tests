import ./samples { draft }

fn if_large(then: Flow, otherwise: Flow = :sequence([])) -> Flow {
  :branch(:comparison("amount", :at_least, :value(:number(1000))), then, otherwise)
}

test "each version takes its own branch" {
  flow = Flow.sequence([:step(0), if_large(:parallel([:step(1), :step(2)]), :step(3))])
  expect flow.plan_for(draft(amount: 999)).steps() == [0, 3]
  expect flow.plan_for(draft(amount: 1000))
    == :sequence([:step(0), :parallel([:step(1), :step(2)])])
}

test "a flow that may skip every step is found out" {
  expect not if_large(:step(0)).always_has_step()
  expect if_large(:step(0), :step(1)).always_has_step()
  expect Flow.parallel([if_large(:step(0)), :step(1)]).always_has_step()
}
