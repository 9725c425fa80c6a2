// Tells a history as it's played: each event, and what it did to the stamps, the route and the
// desks.
import ./diary { Notice }
import ./objection { Objection }
import ./proposal { Proposal }
import ./sheet { Actor, Seat, Sheet }
import ./wording { signature }

// The route, the desks and the objections are those after the last entry, so that the next one can
// tell just what has changed.
pub type Journal {
  pub readonly text: Text = "History\n",
  margin: Size,
  route: Text = "",
  desks: Text = "",
  objections: List<(Text, Objection)> = [],
}

pub fn Journal.new(last_line: Int) -> Journal { Journal { margin: "line {last_line}".size } }

pub fn Journal.submitted(edit self, line: Int, sheet: Sheet) {
  @begin_entry(line, "{sheet.drafter} submits version 1")
  @note_route(sheet)
  @note_desks(sheet)
}

pub fn Journal.stamped(edit self, line: Int, actor: Actor, seat: Seat, sheet: Sheet) {
  @begin_entry(
    line,
    "{signature(actor.person, seat.member)} stamps {sheet.boxes[seat.step].step.name}",
  )
  @note_own_seat(actor, seat)
  @note_objections(sheet, "is withdrawn")
  @note_desks(sheet)
}

pub fn Journal.objected(edit self, line: Int, actor: Actor, seat: Seat, sheet: Sheet) {
  box = sheet.boxes[seat.step]
  objection = box.holding.objections.last() else panic("the objection has just been added")
  who = signature(actor.person, seat.member)
  @begin_entry(line, "{who} objects at {box.step.name} {wording.objection(objection)}")
  @note_own_seat(actor, seat)
  @objections.push((box.step.name, objection))
  @note_desks(sheet)
}

pub fn Journal.revised(edit self, line: Int, before: Proposal, sheet: Sheet) {
  version = sheet.proposal.version
  @begin_entry(line, "{sheet.drafter} revises it to version {version}")
  changes = before.changes(sheet.proposal.value, before.values.keys())
  if changes.is_empty() { @note("no field changed") }
  for change in changes { @note(wording.change(change)) }

  for box in sheet.boxes {
    for lapse in box.lapses {
      if lapse.cause.version != version { continue }
      @note(
        "the stamp by {signature(lapse.stamp.person, lapse.stamp.seat)} at {box.step.name} lapses"
      )
    }
  }

  @note_objections(sheet, "is answered")
  @note_route(sheet)
  @note_desks(sheet)
}

pub fn Journal.noticed(edit self, line: Int, notice: Notice) {
  @begin_entry(line, wording.notice(notice))
}

pub fn Journal.refused(edit self, line: Int, attempt: Str, reason: Str) {
  @begin_entry(line, "{attempt} is REFUSED")
  @note(reason)
}

fn Journal.begin_entry(edit self, line: Int, headline: Str) {
  @text.add("  " + "line {line}".pad_end(@margin) + "  {headline}\n")
}

fn Journal.note(edit self, note: Str) { @text.add(" ".repeat(@margin + 6) + "{note}\n") }

fn Journal.note_own_seat(edit self, actor: Actor, seat: Seat) {
  if seat.member == actor.principal { return }
  @note("{actor.person} has a seat there and counts once, so this isn't for {actor.principal}")
}

// Tells of the objections that are gone, with `ending` for what became of them, and then of those
// that are back. A stamp brings none back and a revision withdraws none, so if none has been
// answered, counting them shows whether there's anything to tell.
fn Journal.note_objections(edit self, sheet: Sheet, ending: Str) {
  if sheet.boxes.sum(box => box.holding.objections.size) == @objections.size
      and @objections.all(((_, each)) => sheet.proposal.has_all(each.about)) {
    return
  }

  standing = sheet.boxes.flat_map(box => box.holding.objections.map(each => (box.step.name, each)))
  before = replace(edit @objections, standing)
  @note_each(before, except: Set.of(standing), news: ending)
  @note_each(standing, except: Set.of(before), news: "holds again")
}

fn Journal.note_each(
  edit self,
  objections: [(Text, Objection)],
  except: Set<(Text, Objection)>,
  news: Str,
) {
  for (step, objection) in objections {
    if except.has((step, objection)) { continue }
    @note("the objection by {signature(objection.person, objection.seat)} at {step} {news}")
  }
}

fn Journal.note_route(edit self, sheet: Sheet) {
  route = wording.route(sheet)
  if route != @route { @note("route: {route}") }
  @route = route
}

fn Journal.note_desks(edit self, sheet: Sheet) {
  var people = Set<Text>()
  for duty in sheet.duties() { _ = people.add(duty.person) }

  // `duties` is proved to be empty just when the sheet is approved.
  desks = if people.is_empty() {
    "version {sheet.proposal.version} is approved"
  } else {
    "on the desk of " + people.keys().join(", ")
  }

  if desks != @desks { @note(desks) }
  @desks = desks
}
