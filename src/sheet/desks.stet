// Whose desk the sheet is on, and for what.
part of sheet

// The sheet is on this person's desk for this task. The drafter is asked to answer just where a new
// version could answer an objection.
pub spec fn Sheet.has_duty(self, duty: Duty) -> Bool {
  box = @boxes.get(duty.step) else return false
  is_objecting = any objection in box.holding.objections { objection.seat == duty.person }
  @is_open(duty.step) and match duty.task {
    :answer => duty.person == @drafter
      and any each in box.holding.objections { each.can_be_answered() }
    :stamp => box.awaits(duty.person) and not is_objecting
    :stamp_after_all => box.awaits(duty.person) and is_objecting
  }
}

// Returns all that the sheet is on someone's desk for, with the drafter's answers first. The report
// and the History both print their desks from this.
pub fn Sheet.duties(self) -> List<Duty> {
  // Everyone that it's waiting for is listed, and nobody else.
  claim every duty: Duty { result.has(duty) == @has_duty(duty) }

  // An approved sheet is on nobody's desk. Any other is on the desk of someone who is to stamp it.
  claim result.is_empty() == @is_approved()
  claim @is_approved() or any duty in result { duty.task is not :answer }

  // Whoever is asked for a stamp can give it.
  claim every duty in result {
    if duty.task is not :answer {
      @is_open(duty.step)
        and @boxes[duty.step].admits(duty.person, duty.person)
        and @accepts(Actor { person: duty.person, principal: duty.person, step: duty.step })
    }
  }

  // A recused drafter is never asked for a stamp.
  claim every duty in result { @recused != duty.person or duty.task is :answer }

  steps = @open_steps()
  var duties = steps
    .filter(step => @boxes[step].holding.objections.any(each => each.is_about_a_field()))
    .map(step => Duty { person: @drafter, step, task: :answer })
  for at, step in steps {
    invariant every duty: Duty {
      duties.has(duty) == (@has_duty(duty) and (duty.task is :answer or steps[..at].has(duty.step)))
    }

    invariant at == 0 or (duties.last() is some(last) and last.task is not :answer)
    invariant every duty in duties {
      duty.task is :answer or @boxes[duty.step].admits(duty.person, duty.person)
    }

    duties.append(@stamp_duties(step))
  }

  duties
}

fn Sheet.stamp_duties(self, step: Size) -> List<Duty> {
  proved require @is_open(step)
  claim result.is_empty() == @boxes[step].is_complete()
  claim every duty in result {
    duty.task is not :answer and @boxes[step].admits(duty.person, duty.person)
  }

  claim every duty: Duty {
    result.has(duty) == (duty.step == step and duty.task is not :answer and @has_duty(duty))
  }

  box = @boxes[step]
  var duties = List<Duty>()
  for person in take box.awaited() {
    task: Task = if box.holding.has_seat(person) { :stamp_after_all } else { :stamp }
    duties.push(Duty { person, step, task })
  }

  duties
}
