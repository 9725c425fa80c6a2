// What a sheet knows about time, if its history is dated.
import ./calendar { Day }
import ./step { WorkingDays }

// A line of a history that's about time, and not about the proposal.
pub type Notice = date(Day) | away(person: Text, until: Day) | back(person: Text)

pub table Task    | words: Str {
  answer          | "to answer with a revision"
  stamp           | "to stamp"
  stamp_after_all | "to stamp after all"
}

// Something that the sheet is on a person's desk for.
pub data Duty { person: Text, step: Size, task: Task }

pub type Diary {
  pub readonly holidays: Set<Day>,
  pub readonly today: Day,
  pub readonly last_action: Day,  // Of the last stamp, objection or version that was accepted.
  pub readonly since: Map<Duty, Day> = Map(),  // The day on which each current duty began.
  pub readonly absences: Map<Text, Day> = Map(),  // Each one's last day, which may have passed.
}

pub fn Diary.new(today: Day, holidays: Set<Day>) -> Diary {
  Diary { holidays, today, last_action: today }
}

// A notice changes the day or one person's absence, and moves no other date.
pub spec fn Diary.is_after(self, before: Diary, notice: Notice) -> Bool {
  @today == (if notice is :date(day) { day } else { before.today })
    and @last_action == before.last_action
    and identical(@since, before.since)
    and identical(@holidays, before.holidays)
    and every person: Text {
      @absences.get(person) == match notice {
        :away(who, until) if who == person => some(until)
        :back(who) if who == person => none
        else => before.absences.get(person)
      }
    }
}

pub fn Diary.take_notice(edit self, notice: Notice) {
  claim @is_after(old self, notice)

  match notice {
    :date(day) => @today = day
    :away(person, until) => @absences[person] = until
    :back(person) => _ = @absences.swap_remove(person)
  }
}

// Returns the last day of the person's absence, if they're away today.
pub fn Diary.away_until(self, person: Str) -> Day? {
  until = try @absences.get(person)
  if @today <= until { until } else { none }
}

// Returns the last day for a current duty at a step that allows `within`, if it has one.
pub fn Diary.due(self, duty: Duty, within: WorkingDays?) -> Day? {
  if duty.task is not :stamp { return none }
  calendar.due_day(try @since.get(duty), try within, @holidays)
}

// It's a task to stamp, and all the working days that it's allowed have gone by since it began.
pub spec fn Diary.is_overdue(self, duty: Duty, within: WorkingDays?) -> Bool {
  duty.task is :stamp
    and @since.get(duty) is some(start)
    and within is some(days)
    and calendar.working_days_between(start, @today, @holidays) >= days
}

pub fn Diary.is_late(self, duty: Duty, within: WorkingDays?) -> Bool {
  claim result == @is_overdue(duty, within)

  @due(duty, within) is some(day) and @today > day
}

// `duties` are those that the action left, and `changed` are the steps whose fields it changed.
pub fn Diary.record_action(edit self, duties: [Duty], changed: Set<Size>) {
  claim every duty: Duty {
    @since.get(duty)
      == if duties.has(duty) { some((old self).start_of(duty, changed)) } else { none }
  }

  @since = Map.of(duties, duty => (duty, @start_of(duty, changed)))
  @last_action = @today
}

fn Diary.start_of(self, duty: Duty, changed: Set<Size>) -> Day {
  if duty.task is :stamp and changed.has(duty.step) { return @today }
  @since.get(duty) else @today
}
