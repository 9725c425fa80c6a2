// Plays a history on a new sheet.
import ./history { Action, History }
import ./report
import ./route { Route }
import ./sheet { Sheet }
import ./wording

// An event that changed nothing.
pub data Refused { line: Int, reason: Text }

pub data Playback { sheet: Sheet, refused: List<Refused> }

pub fn play(route: Route, history: History) -> Playback {
  submission = history.submission
  var sheet = Sheet.new(route.steps, route.flow, submission.drafter, submission.values)
  var refused = List<Refused>()
  for event in history.events {
    if apply(edit sheet, event.action) is some(reason) {
      refused.push(Refused { line: event.line, reason })
    }
  }

  Playback { sheet, refused }
}

// Returns why the action was refused, if it was.
fn apply(edit sheet: Sheet, action: Action) -> Text? {
  match action {
    :stamp(actor) => _ = sheet.stamp(actor) catch e { return wording.refusal(e, actor, sheet) }
    :objection(actor, reason, fields) => _ = sheet.object(actor, reason, fields) catch e {
      return wording.refusal(e, actor, sheet)
    }
    :revision(edits) => sheet.revise(edits)
  }

  none
}

pub fn Playback.text(self) -> Text {
  report.describe(@sheet)
    + report.section("Refused", @refused.map(each => ["line {each.line}", each.reason]))
}
