// Plays a history on a new sheet.
import ./diary { Diary }
import ./history { Action, Event, History }
import ./journal { Journal }
import ./report
import ./route { Route }
import ./sheet { Actor, Refusal, Sheet }
import ./wording

// An event that changed nothing.
pub data Refused { line: Int, reason: Text }

pub data Playback { sheet: Sheet, journal: Journal?, refused: List<Refused> = [] }

// A sheet, and the lines of the events that were refused on the way to it.
spec data Outcome { sheet: Sheet, refused_lines: List<Int> }

// Each event happens once and in order, to the sheet that the one before it left.
spec fn outcome(start: Sheet, events: [Event]) -> Outcome? {
  last = events.last() else return Outcome { sheet: start, refused_lines: [] }
  before = try outcome(start, events[..events.size - 1])
  (sheet, is_accepted) = try after(before.sheet, last.action)
  Outcome {
    sheet,
    refused_lines: before.refused_lines + if is_accepted { [] } else { [last.line] },
  }
}

// Only claims call this. The result is optional because, to a proof, a call that panics gives none.
fn after(sheet: Sheet, action: Action) -> (Sheet, Bool)? {
  var next = copy sheet
  match action {
    :stamp(actor) => _ = next.stamp(actor) catch _ { return (sheet, false) }
    :objection(actor, reason, fields) => _ = next.object(actor, reason, fields) catch _ {
      return (sheet, false)
    }
    :revision(edits) => next.revise(edits)
    :notice(notice) => next.take_notice(notice)
  }

  (next, true)
}

fn submit(route: Route, history: History) -> Sheet {
  start = history.submission
  diary = history.opening.map(opening => Diary.new(opening.day, route.holidays))
  Sheet.new(route.steps, route.flow, start.drafter, start.values, diary)
}

pub fn play(route: Route, history: History, keeps_journal: Bool) -> Playback {
  claim outcome(submit(route, history), history.events) is some(expected)
    and identical(result.sheet, expected.sheet)
    and result.refused.map(each => each.line) == expected.refused_lines

  // The proposal is the one that the drafter wrote, and nobody's stamp is forged or out of date.
  claim every field: Text {
    result.sheet.proposal.values.get(field) == history.value_after(history.events.size, field)
  }

  claim every box in result.sheet.boxes {
    every stamp in box.stamps {
      history.has_stamp(history.events.size, stamp.person, box.step.covers)
    }
  }

  start = history.submission
  sheet = submit(route, history)
  spec submitted = sheet
  var playback = Playback { sheet, journal: none }
  if keeps_journal {
    var journal = Journal.new(history.events.last()?.line else start.line)
    if history.opening is some(opening) { journal.noticed(opening.line, :date(opening.day)) }
    journal.submitted(start.line, playback.sheet)
    playback.journal = journal
  }

  for at, event in history.events {
    invariant outcome(submitted, history.events[..at]) is some(expected)
      and identical(playback.sheet, expected.sheet)
      and playback.refused.map(each => each.line) == expected.refused_lines

    invariant every field: Text {
      playback.sheet.proposal.values.get(field) == history.value_after(at, field)
    }

    invariant every box in playback.sheet.boxes {
      every stamp in box.stamps { history.has_stamp(at, stamp.person, box.step.covers) }
    }

    playback.apply(event)
  }

  playback
}

fn Playback.apply(edit self, event: Event) {
  claim after(old @sheet, event.action) is some((sheet, is_accepted))
    and identical(@sheet, sheet)
    and @refused.map(each => each.line)
      == (old @refused).map(each => each.line) + if is_accepted { [] } else { [event.line] }

  claim every field: Text {
    @sheet.proposal.values.get(field)
      == if event.action is :revision(edits) and edits.has(field) {
        edits.get(field)
      } else {
        (old @sheet).proposal.values.get(field)
      }
  }

  // Each stamp is either this event's, or was there before.
  claim @sheet.boxes.size == (old @sheet).boxes.size
  claim every step, box in (old @sheet).boxes {
    @sheet.boxes[step].step == box.step and every stamp in @sheet.boxes[step].stamps {
      (event.action is :stamp(actor) and actor.person == stamp.person)
        or any earlier in box.stamps { identical(earlier, stamp) }
    }
  }

  line = event.line
  match event.action {
    :stamp(actor) => {
      seat = @sheet.stamp(actor) catch e { return @refuse(line, "a stamp", actor, e) }
      if edit @journal is some(journal) { journal.stamped(line, actor, seat, @sheet) }
    }
    :objection(actor, reason, fields) => {
      seat = @sheet.object(actor, reason, fields) catch e {
        return @refuse(line, "an objection", actor, e)
      }

      if edit @journal is some(journal) { journal.objected(line, actor, seat, @sheet) }
    }
    :revision(edits) => {
      before = @sheet.proposal
      @sheet.revise(edits)
      if edit @journal is some(journal) { journal.revised(line, before.value, @sheet) }
    }
    :notice(notice) => {
      @sheet.take_notice(notice)
      if edit @journal is some(journal) { journal.noticed(line, notice) }
    }
  }
}

fn Playback.refuse(edit self, line: Int, attempt: Str, actor: Actor, refusal: Refusal) {
  reason = wording.refusal(refusal, actor, @sheet)
  who = wording.signature(actor.person, actor.principal)
  if edit @journal is some(journal) { journal.refused(line, "{attempt} by {who}", reason) }
  @refused.push(Refused { line, reason })
}

pub fn Playback.text(self) -> Text {
  story = if @journal is some(journal) { journal.text + "\n" } else { "" }
  refusals: report.Rows = @refused.map(each => ["line {each.line}", each.reason])
  story + report.describe_sheet(@sheet) + report.section("Refused", refusals)
}
