// Plays a history on a new sheet.
import ./calendar { Day }
import ./diary { Diary, Duty }
import ./history { Action, Event, History }
import ./journal { Journal }
import ./report
import ./route { Route }
import ./sheet { Actor, Refusal, Sheet }
import ./wording

// An event that changed nothing.
pub data Refused { line: Int, reason: Text }

pub data Playback { sheet: Sheet, journal: Journal?, refused: List<Refused> = [] }

// A sheet, and the lines of the events that were refused on the way to it.
spec data Outcome { sheet: Sheet, refused_lines: List<Int> }

// Each event happens once and in order, to the sheet that the one before it left.
spec fn outcome(start: Sheet, events: [Event]) -> Outcome? {
  last = events.last() else return Outcome { sheet: start, refused_lines: [] }
  before = try outcome(start, events[..events.size - 1])
  (sheet, is_accepted) = try after(before.sheet, last.action)
  Outcome {
    sheet,
    refused_lines: before.refused_lines + if is_accepted { [] } else { [last.line] },
  }
}

// Only claims call this. The result is optional because, to a proof, a call that panics gives none.
fn after(sheet: Sheet, action: Action) -> (Sheet, Bool)? {
  var next = copy sheet
  match action {
    :stamp(actor) => _ = next.stamp(actor) catch _ { return (sheet, false) }
    :objection(actor, reason, fields) => _ = next.object(actor, reason, fields) catch _ {
      return (sheet, false)
    }
    :revision(edits) => next.revise(edits)
    :notice(notice) => next.take_notice(notice)
  }

  (next, true)
}

// From some time on the day `since` to the end of the first `count` events, the sheet was on the
// person's desk for this duty without a break, and none of `fields` changed.
spec fn has_waited(
  start: Sheet,
  history: History,
  count: Int,
  duty: Duty,
  fields: [Text],
  since: Day,
) -> Bool {
  if not (0 <= count <= history.events.size) { return false }
  now = outcome(start, history.events[..count]) else return false
  if not now.sheet.has_duty(duty) { return false }
  if history.day_after(count) == since { return true }
  (every field in fields {
    history.value_after(count - 1, field) == history.value_after(count, field)
  }) and has_waited(start, history, count - 1, duty, fields, since)
}

fn submit(route: Route, history: History) -> Sheet {
  claim result.drafter == history.submission.drafter and identical(result.flow, route.flow)
  claim (result.recused is not none) == route.recuses_drafter
  claim identical(result.proposal.values, history.submission.values)
    and result.proposal.version == 1
  claim result.boxes.map(box => box.step) == route.steps
  claim every box in result.boxes {
    box.stamps.is_empty() and box.lapses.is_empty() and box.unwithdrawn.is_empty()
  }

  start = history.submission
  diary = history.opening.map(opening => Diary.new(opening.day, route.holidays))
  Sheet.new(route.steps, route.flow, start.drafter, route.recuses_drafter, start.values, diary)
}

pub fn play(route: Route, history: History, keeps_journal: Bool) -> Playback {
  claim outcome(submit(route, history), history.events) is some(expected)
    and identical(result.sheet, expected.sheet)
    and result.refused.map(each => each.line) == expected.refused_lines

  // The proposal is the one that the drafter wrote, and nobody's stamp is forged or out of date.
  claim every field: Text {
    result.sheet.proposal.values.get(field) == history.value_after(history.events.size, field)
  }

  claim every box in result.sheet.boxes {
    every stamp in box.stamps {
      history.has_stamp(history.events.size, stamp.person, box.step.covers)
    }
  }

  // Where the route recuses me, no stamp on my proposal is mine or in my seat. Elsewhere nobody is
  // recused.
  claim (result.sheet.recused is not none) == route.recuses_drafter
  claim if route.recuses_drafter {
    every box in result.sheet.boxes {
      every stamp in box.stamps {
        stamp.person != history.submission.drafter and stamp.seat != history.submission.drafter
      }
    }
  }

  // The day and the absences are the last ones that the history gave.
  claim result.sheet.diary?.today == history.day_after(history.events.size)
  claim if result.sheet.diary is some(diary) {
    identical(diary.holidays, route.holidays) and every person: Text {
      diary.absences.get(person) == history.absence_after(history.events.size, person)
    }
  }

  // I'm never late until the sheet has been on my desk, with my fields unchanged, for all of my
  // step's working days.
  claim every step, box in result.sheet.boxes {
    every person: Text {
      if result.sheet.is_overdue(step, person) {
        duty = Duty { person, step, task: :stamp }
        result.sheet.diary?.since.get(duty) is some(since)
          and has_waited(
            submit(route, history),
            history,
            history.events.size,
            duty,
            box.step.covers,
            since,
          )
          and history.day_after(history.events.size) is some(today)
          and box.step.within is some(days)
          and calendar.working_days_between(since, today, route.holidays) >= days
      }
    }
  }

  start = history.submission
  sheet = submit(route, history)
  spec submitted = sheet
  var playback = Playback { sheet, journal: none }
  if keeps_journal {
    var journal = Journal.new(history.events.last()?.line else start.line)
    if history.opening is some(opening) { journal.noticed(opening.line, :date(opening.day)) }
    journal.submitted(start.line, playback.sheet)
    playback.journal = journal
  }

  for at, event in history.events {
    invariant outcome(submitted, history.events[..at]) is some(expected)
      and identical(playback.sheet, expected.sheet)
      and playback.refused.map(each => each.line) == expected.refused_lines

    invariant every field: Text {
      playback.sheet.proposal.values.get(field) == history.value_after(at, field)
    }

    invariant every box in playback.sheet.boxes {
      every stamp in box.stamps { history.has_stamp(at, stamp.person, box.step.covers) }
    }

    invariant playback.sheet.recused == submitted.recused
    invariant playback.sheet.diary?.today == history.day_after(at)
    invariant if playback.sheet.diary is some(diary) {
      identical(diary.holidays, route.holidays) and every person: Text {
        diary.absences.get(person) == history.absence_after(at, person)
      }
    }

    invariant every duty: Duty {
      if duty.task is :stamp
          and playback.sheet.diary?.since.get(duty) is some(since)
          and playback.sheet.boxes.get(duty.step) is some(box) {
        has_waited(submitted, history, at, duty, box.step.covers, since)
      }
    }

    playback.apply(event)
  }

  playback
}

fn Playback.apply(edit self, event: Event) {
  claim after(old @sheet, event.action) is some((sheet, is_accepted))
    and identical(@sheet, sheet)
    and @refused.map(each => each.line)
      == (old @refused).map(each => each.line) + if is_accepted { [] } else { [event.line] }

  claim every field: Text {
    @sheet.proposal.values.get(field)
      == if event.action is :revision(edits) and edits.has(field) {
        edits.get(field)
      } else {
        (old @sheet).proposal.values.get(field)
      }
  }

  claim @sheet.recused == (old @sheet).recused

  // Each stamp is either this event's, or was there before.
  claim @sheet.boxes.size == (old @sheet).boxes.size
  claim every step, box in (old @sheet).boxes {
    @sheet.boxes[step].step == box.step and every stamp in @sheet.boxes[step].stamps {
      (event.action is :stamp(actor) and actor.person == stamp.person)
        or any earlier in box.stamps { identical(earlier, stamp) }
    }
  }

  claim if event.action is :notice(notice) {
    identical(@sheet.boxes, (old @sheet).boxes)
      and (old @sheet).diary is some(then)
      and @sheet.diary is some(now)
      and now.is_after(then, notice)
  } else {
    identical(@sheet, old @sheet)
      or @sheet.is_dated_from((old @sheet).diary, (old @sheet).proposal.value)
  }

  line = event.line
  match event.action {
    :stamp(actor) => {
      seat = @sheet.stamp(actor) catch e { return @refuse(line, "a stamp", actor, e) }
      if edit @journal is some(journal) { journal.stamped(line, actor, seat, @sheet) }
    }
    :objection(actor, reason, fields) => {
      seat = @sheet.object(actor, reason, fields) catch e {
        return @refuse(line, "an objection", actor, e)
      }

      if edit @journal is some(journal) { journal.objected(line, actor, seat, @sheet) }
    }
    :revision(edits) => {
      before = @sheet.proposal
      @sheet.revise(edits)
      if edit @journal is some(journal) { journal.revised(line, before.value, @sheet) }
    }
    :notice(notice) => {
      @sheet.take_notice(notice)
      if edit @journal is some(journal) { journal.noticed(line, notice) }
    }
  }
}

fn Playback.refuse(edit self, line: Int, attempt: Str, actor: Actor, refusal: Refusal) {
  reason = wording.refusal(refusal, actor, @sheet)
  who = wording.signature(actor.person, actor.principal)
  if edit @journal is some(journal) { journal.refused(line, "{attempt} by {who}", reason) }
  @refused.push(Refused { line, reason })
}

pub fn Playback.text(self) -> Text {
  story = if @journal is some(journal) { journal.text + "\n" } else { "" }
  refusals: report.Rows = @refused.map(each => ["line {each.line}", each.reason])
  story + report.describe_sheet(@sheet) + report.section("Refused", refusals)
}
