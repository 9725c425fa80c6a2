// Plays a history on a new sheet.
import ./history { Event, History }
import ./journal { Journal }
import ./report
import ./route { Route }
import ./sheet { Actor, Refusal, Sheet }
import ./wording

// An event that changed nothing.
pub data Refused { line: Int, reason: Text }

pub data Playback { sheet: Sheet, journal: Journal?, refused: List<Refused> = [] }

pub fn play(route: Route, history: History, keeps_journal: Bool) -> Playback {
  start = history.submission
  sheet = Sheet.new(route.steps, route.flow, start.drafter, start.values)
  var playback = Playback { sheet, journal: none }
  if keeps_journal {
    var journal = Journal.new(history.events.last()?.line else start.line)
    journal.submitted(start.line, playback.sheet)
    playback.journal = journal
  }

  for event in history.events { playback.apply(event) }
  playback
}

fn Playback.apply(edit self, event: Event) {
  line = event.line
  match event.action {
    :stamp(actor) => {
      seat = @sheet.stamp(actor) catch e { return @refuse(line, "a stamp", actor, e) }
      if edit @journal is some(journal) { journal.stamped(line, actor, seat, @sheet) }
    }
    :objection(actor, reason, fields) => {
      seat = @sheet.object(actor, reason, fields) catch e {
        return @refuse(line, "an objection", actor, e)
      }

      if edit @journal is some(journal) { journal.objected(line, actor, seat, @sheet) }
    }
    :revision(edits) => {
      before = @sheet.proposal
      @sheet.revise(edits)
      if edit @journal is some(journal) { journal.revised(line, before.value, @sheet) }
    }
  }
}

fn Playback.refuse(edit self, line: Int, attempt: Str, actor: Actor, refusal: Refusal) {
  reason = wording.refusal(refusal, actor, @sheet)
  who = wording.signature(actor.person, actor.principal)
  if edit @journal is some(journal) { journal.refused(line, "{attempt} by {who}", reason) }
  @refused.push(Refused { line, reason })
}

pub fn Playback.text(self) -> Text {
  story = if @journal is some(journal) { journal.text + "\n" } else { "" }
  refusals: report.Rows = @refused.map(each => ["line {each.line}", each.reason])
  story + report.describe_sheet(@sheet) + report.section("Refused", refusals)
}
