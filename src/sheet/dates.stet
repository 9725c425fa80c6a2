// When a deputy may stand in, and the day from which each duty dates.
part of sheet

// A member may use their own seat at any time, and a deputy only while the member is as their
// lines say.
pub spec fn Sheet.is_allowed_now(self, step: Size, person: Text, seat: Text) -> Bool {
  box = @boxes.get(step) else return false
  is_away = @diary is some(diary) and diary.absences.get(seat) is some(last) and diary.today <= last
  person == seat or any deputy in box.step.deputies {
    deputy.person == person and deputy.principal == seat and match deputy.when {
      :always => true
      :away => is_away
      :late => @is_overdue(step, seat)
      :away_or_late => is_away or @is_overdue(step, seat)
    }
  }
}

pub spec fn Sheet.is_overdue(self, step: Size, member: Text) -> Bool {
  @diary is some(diary)
    and @boxes.get(step) is some(box)
    and diary.is_overdue(Duty { person: member, step, task: :stamp }, box.step.within)
}

fn Sheet.is_away(self, person: Str) -> Bool {
  @diary is some(diary) and diary.away_until(person) is not none
}

fn Sheet.is_late(self, step: Size, member: Str) -> Bool {
  @diary is some(diary)
    and diary.is_late(Duty { person: member, step, task: :stamp }, @boxes[step].step.within)
}

// Returns whether this is a time at which `person` may use `seat`. A member always may.
pub fn Sheet.is_time_for(self, step: Size, person: Str, seat: Str) -> Bool {
  claim if step < @boxes.size { result == @is_allowed_now(step, person, seat) }

  person == seat
    or @boxes[step].step.lets_stand_in(person, seat, @is_away(seat), @is_late(step, seat))
}

// What an action does to the diary, given the diary and the version from before it. The day and the
// absences stay. A duty keeps its date if it was already there, unless it's to stamp fields that
// have changed, and otherwise dates from today.
pub spec fn Sheet.is_dated_from(self, diary: Diary?, before: Proposal) -> Bool {
  then = diary else return @diary is none
  now = @diary else return false
  now.today == then.today
    and now.last_action == then.today
    and identical(now.absences, then.absences)
    and identical(now.holidays, then.holidays)
    and every duty: Duty {
      now.since.get(duty)
        == if not @has_duty(duty) {
          none
        } else if then.since.has(duty) and not @restarts(duty, before) {
          then.since.get(duty)
        } else {
          some(then.today)
        }
    }
}

pub spec fn Sheet.restarts(self, duty: Duty, before: Proposal) -> Bool {
  duty.task is :stamp
    and @boxes.get(duty.step) is some(box)
    and any field in box.step.covers { before.values.get(field) != @proposal.values.get(field) }
}

// Follows each action that's accepted. After a revision, `revised` is the version that it replaced.
fn Sheet.update_diary(edit self, revised: Frozen<Proposal>? = none) {
  claim @is_dated_from(old @diary, (revised else @proposal).value)
  claim identical(self, Sheet { ..old self, diary: @diary })

  if @diary is none { return }
  duties = @duties()
  changed = if revised is some(before) { @changed_steps(before.value) } else { Set<Size>() }
  if edit @diary is some(diary) { diary.record_action(duties, changed) }
}

// Returns the open steps that cover a field which was different in `before`.
fn Sheet.changed_steps(self, before: Proposal) -> Set<Size> {
  Set.of(
    @open_steps().filter(step => not before.agrees_with(@proposal.value, @boxes[step].step.covers))
  )
}
