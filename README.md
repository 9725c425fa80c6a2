# ringi: the traveling approval sheet

In a Japanese company, a written proposal travels from manager to manager and collects their stamps
before anyone acts on it. `ringi` is a command that keeps track of that sheet. Each stamp remembers
what it approved, so a revised proposal goes back only to the people whose decision it affects.

You give it two text files. A **route** says who has to approve a proposal, and a **history** says
what has happened to one proposal so far. It tells you whether the proposal is approved, whose desk
the sheet is on, which stamps still stand and why others have to be collected again.

## The words that it uses

- The **drafter** is the person who submits the proposal. A proposal is a set of named values,
  called **fields**, and each revision makes a new **version** of it.
- A **step** is one decision on the route, such as the finance department's. It **covers** the
  fields that its stamps approve.
- A **member** is one of the people whom the route names to decide a step.
- A **seat** is a member's place at a step. Each member has one there, and it holds one stamp.
- A **quorum** is the number of a step's seats that need a stamp. In `2 of ito, kato, mori`, the
  step has three members, and its quorum is two.
- A **deputy** is someone who may stamp or object in a member's seat.
- A stamp **lapses**, and no longer counts, when a field that it covers changes.

## An example

The route in examples/purchase.route sends a purchase to the section chief, and then to finance. An
overseas purchase goes to legal at the same time as finance, and a large one ends with the
president.

    # How a purchase gets approved.
    field item: text
    field amount: number
    field vendor: text
    field overseas: flag
    field delivery: date

    people hayashi, sato, tanaka, ito, kato, mori, abe, yamada

    deputy tanaka for sato
    deputy ito for kato at finance

    route {
      section: sato covers item, delivery
      parallel {
        finance: 2 of ito, kato, mori covers amount
        if overseas {
          legal: abe covers vendor, overseas
        }
      }
      if amount >= 1_000_000 {
        president: yamada
      }
    }

The history in examples/laptops.history collects three stamps. Then mori objects, the drafter raises
the price, and mori stamps the new version.

    submit hayashi: item = "Laptops", amount = 900_000, vendor = "Kite Ltd",
      overseas = yes, delivery = 2027-04-01
    stamp tanaka for sato
    stamp abe
    stamp ito
    object mori: "Warranty is missing from the price"
    revise amount = 1_050_000
    stamp mori

With `stet` installed, build the program and play that history from the top of this project:

    stet build
    tmp/main --quiet examples/purchase.route examples/laptops.history

The second command prints this:

    NOT APPROVED: version 2 of the proposal by hayashi

    Proposal
      item      "Laptops"
      amount    1_050_000
      vendor    "Kite Ltd"
      overseas  yes
      delivery  2027-04-01

    Route: section -> (finance & legal) -> president
      section    complete  1 of 1
      finance    open      1 of 2
      legal      complete  1 of 1
      president  later     0 of 1

    On the desk of
      ito   finance  to stamp
      kato  finance  to stamp

    Stamps that stand
      section  tanaka for sato  version 1  item = "Laptops", delivery = 2027-04-01
      finance  mori             version 2  amount = 1_050_000
      legal    abe              version 1  vendor = "Kite Ltd", overseas = yes

    Stamps to collect again
      finance  ito  version 1  amount changed from 900_000 to 1_050_000 in version 2

The new amount lapsed ito's stamp, and brought the president onto the route. The stamps at section
and legal still stand, since they don't cover the amount.

## Running it

    tmp/main examples/purchase.route examples/laptops.history
    tmp/main examples/purchase.route
    tmp/main examples/ringisho.route examples/ringisho.history

Without `--quiet`, as in the first line, the report begins with a History, which tells what each
event did. With no history, as in the second, the program checks the route and lists its steps. The
third line is an example with Japanese names, in which one stamp is refused. Either file may be `-`
for standard input, but not both.

The exit code is 0 if every event was played, whether or not the proposal is approved. It's 1 if
some events were refused, 2 if the input can't be read, and 3 if output was lost.

## The everyday rules

- A step is **complete** when it has its quorum and no objection holds there. A version is approved
  when every step on its route is complete.
- A step is **open** when it's on the route and incomplete, and the steps before it are complete.
  The sheet is then on the desk of each member whose seat is empty. Once the step has its quorum, it
  waits only for the seats where an objection holds.
- A stamp or an objection from someone who doesn't have the sheet is refused, as it is once their
  step is complete. The refused line changes nothing, the report lists it, and the history goes on.
- One person counts once toward a quorum. A deputy who is also a member of the step fills their own
  seat there, even if they stamp for someone else.
- A stamp survives every edit to the fields that it doesn't cover. Once it has lapsed, it has to be
  collected again, even if its field is changed back.
- When an early stamp lapses, later ones still stand. The sheet goes back, and then skips the steps
  that are still complete.
- One objection holds up its step, however many others have stamped, but it removes no stamp. While
  that step is open, the sheet is on the drafter's desk too. The drafter answers the objection by
  changing any field that it's about, or the objector withdraws it by stamping after all.
- An approved proposal can be revised. The new version is approved at once if its route is complete.
- The drafter may stamp their own proposal if the route names them, unless it says `recuse drafter`.

## Writing a route

Both files are UTF-8, with a statement on each line. A line may go on after a comma, and `#` begins
a comment. In a text, write `\"` and `\\` for a quote and a backslash.

| Write | Meaning |
|-|-|
| `field NAME: KIND` | This declares a field. KIND is `text`, `number` (whole), `date`, `flag` (`yes` or `no`) or `one of "a", "b"`, with at least two different choices. |
| `people A, B` | This declares those who draft, stamp or stand in. Declare fields and people before you use them. |
| `deputy A for B` | A may stamp and object for B, at any time. Add `at STEP, STEP` to limit where, and then a `when` (see below) to limit when. |
| `recuse drafter` | Drafters can't approve their own proposals (see below). It may come before or after the route. |
| `STEP: A` | One person stamps this step. |
| `STEP: 2 of A, B, C` | Two of these members have to stamp. You can also write `any of` or `all of`. |
| `… covers F, G` | The step covers these fields. Without this, or with `covers all`, it covers every field. |
| `parallel { … }` | These parts get the sheet at the same time, and all of them have to finish. |
| `sequence { … }` | These parts get it in turn. The bodies of `route`, `if` and `else` are sequences too. |
| `if … { … } else if … { … } else { … }` | Only the versions that meet the condition need these parts. |

A condition is a flag, or compares a field with a value or with another field of its kind, by `==`
or `!=`, and for numbers and dates by `<`, `<=`, `>` or `>=`. Combine conditions with `not`, `and`,
`or` and parentheses.

## Writing a history

| Write | Meaning |
|-|-|
| `submit A: F = VALUE, …` | A is the drafter, and gives every field a value. This comes first. |
| `stamp A` | A stamps. A deputy adds `for B`, and then `at STEP` names the step. That's needed if the line could mean several. |
| `object A: "reason"` | A objects to the fields that the step covers. It takes `for` and `at` too, and then `on F, G` to name its own fields. |
| `revise F = VALUE, …` | The drafter makes a new version, and its route is worked out again. |

## Limits to watch for

- **A line without `at` that's entered twice can stamp the next step too.** With `section: sato` and
  then `finance: any of sato, ito`, two `stamp sato` lines approve the proposal. Write
  `stamp sato at section`, and the repeated line is refused.
- **Names that only look alike are different people.** A route can declare `kato` beside a `kato`
  whose `a` is a Cyrillic letter, and the two count twice toward a quorum. The program refuses a
  second name that differs only in case or width, so check the `people` lines for others yourself.
- **Texts are compared exactly.** So "kite", or "Kite" with an invisible character in it, gets past
  `if vendor == "Kite"`. Use `one of` rather than `text` for a field that a condition tests. Then a
  value that isn't among the choices is an error.
- **A field that no step on a version's route covers can be revised without asking anyone.** The
  report lists those under `Fields that no step on the route covers`, and so does a route's check.
  The check also lists the `Fields that some ways through the route don't cover`, which in the
  example are `vendor` and `overseas`. It assumes that each `if` may go either way. So a field
  that's covered under `if overseas` and again under `if not overseas` is still listed, and isn't if
  you write `else`.
- **A stamp can keep an answered objection from coming back.** If the objection is about a field
  that its step doesn't cover, changing that field back doesn't lapse a stamp in its seat. The
  objection stays away for as long as that stamp stands.

## Dates, deadlines and absences

A history is dated if it begins with `on DATE`, just before `submit`. An undated one can't use the
three lines below, shows no dates, and has nobody who is away or late.

| In a history | Meaning |
|-|-|
| `on DATE` | This is now the current day, which can't go back. Events may happen on any day. |
| `away A until DATE` | A is away through that day, which can't have passed. It replaces any earlier absence. Someone who's away may still act, and stays away. |
| `back A` | A is no longer away. |

| In a route | Meaning |
|-|-|
| `STEP: … within 3 days` | The step has a deadline, of 1 to 365 working days. This comes last on its line, and `day` will do too. |
| `holidays DATE, DATE` | These are days off, and there may be several such lines. Working days are Monday to Friday, less these. |
| `deputy … when away` | The deputy may stamp or object only while the member is away. There are also `when late`, for a member who is LATE at that step, and `when away or late`. Lines for the same pair add up. |

In a dated history each stamp has its day. The verdict has the day on which the current version
became approved, or else the current day, and the desks say whom to chase:

    On the desk of
      kato  finance  to stamp  since 2027-04-28, due 2027-05-07
      mori  finance  to stamp  since 2027-04-28, due 2027-05-07, away until 2027-05-12
      abe   legal    to stamp  since 2027-04-28, due 2027-04-30, LATE

`since` is the day from which that person has had that task at that step without a break. A revision
that changes a field that the step covers also restarts its `to stamp` rows. With `within N days`,
those rows are due on the Nth working day after `since`, and LATE from the next calendar day. The
drafter's answers and `to stamp after all` are never due, and an absence moves no date.

## Recusing the drafter

On a route with the line `recuse drafter`, the drafter may not stamp or object, in their own seat or
as a deputy, and nobody may do so for them. Any `stamp` or `object` line that names them, as its
person or after `for`, is refused with `ito is the drafter, and is recused`. The sheet never goes to
them for a stamp, and they aren't shown as anyone's deputy. They still revise, and are asked to
answer objections. Checking such a route prints `The drafter is recused.` On any other route, nobody
is recused, and the reports say nothing of recusal.

Quorums don't change, so when ito drafts, `2 of ito, kato, mori` needs both kato and mori. A step
such as `finance: ito` or `all of ito, kato` could then never be complete. So a `submit` or a
`revise` that puts one on the route is an error, with exit code 2, and nothing is played:

    ringi: pens.history:1:1: finance can't have its quorum without ito, who is the drafter, and is recused

To let ito draft such a proposal, give that step a member to spare, as in `any of ito, kato`. A
deputy doesn't help.

## The finer rules

**Which step a line means.** A line fits an open step if its person may act there now, for
themselves or for the member after `for`, and neither that person nor the seat has a stamp there. A
deputy can't stamp or object over an objection that someone else made in that seat. With `at`, only
that step counts. The line is accepted if it fits just one step, with one exception. A `for` line
with no `at` is refused if it would fill its person's own seat, and only a `when` keeps it from
fitting another step too. The reason names all those steps:
`say which step, with 'at finance' or 'at legal'`. A `when` never keeps a member from their own
seat.

**Objections that come back.** An objection remembers the values that its fields had. Once it's
answered, the report leaves it out and it hinders nobody. It holds again after any revision that
leaves all of its fields with those values and no stamp in its seat, even if its step is off the
route or the sheet had been approved.

**Withdrawing an objection.** A stamp withdraws an objection for good, but only while it holds. So
stamping 800 doesn't take back an objection to 900. A member's stamp withdraws every objection that
holds in their seat, and a deputy's withdraws only their own. If that's in another seat of the step,
their `when` has to allow them that seat just before the stamp. Otherwise the stamp counts, and the
objection holds.

**Stamps to collect again.** A member's own lapsed stamp is remembered until they stamp that step
again themselves, and a deputy's until anyone stamps in that seat. So a seat may have two rows, in
the order in which they lapsed. Neither is listed while a stamp stands in that seat. At a step that
has its quorum, only the lapsed stamps of seats where an objection holds are listed.

NOTES.md lists the rules that must always hold, and the remaining fine points.

## What's proved, and what's only tested

Stet's compiler proves these rules for every route and history that the program plays to its end.
They are about the sheet that it works out, after it has read the files and before it prints the
report.

- **Approval.** A version is approved exactly when every step that its conditions call for is
  complete, and never without a stamp. The report's verdict is APPROVED only then.
- **The history.** Each event is played once and in order, and a refused one changes nothing. A line
  is accepted exactly when the rules above say so. Each stamp that stands comes from a `stamp` line
  by that person.
- **Lapses.** A stamp lapses exactly when a field that it covers changes. Whoever is asked to stamp
  again has their own last stamp there among those to collect again.
- **Who counts.** Only members and their deputies have stamps, and no person or seat counts twice at
  a step. A deputy acts in a member's seat only when a `deputy` line allows it. A recused drafter
  has no stamp or objection, and nobody has one in their seat.
- **Objections.** An objection holds, comes back and is withdrawn just as described above, and its
  step is never complete while it holds.
- **Desks.** The list that the desks are printed from has everyone that the sheet waits for, and
  nobody else. Until the sheet is approved, it has a member whose stamp `at` that step would be
  accepted.
- **Time.** Someone is late exactly when the step's working days have all gone by since their
  `to stamp` began. Passing days and absences never change a stamp, an objection or an approval.
- **A route's check.** If it finds that a field is covered on every way through the route, then each
  version's route does cover it.

The rest is only tested:

- **Reading the two files** is only tested. That includes how conditions group, what a step covers,
  which steps get a `deputy` line, whether the drafter is recused, and that dates never go back. The
  proofs take different names to be different people, and every field to be one that can be revised.
- **Everything that's printed,** apart from APPROVED or NOT APPROVED, is only tested. That includes
  the History, each section's rows and dates, the changes that a lapse tells of, and the reason
  shown for a refusal. It's also only tested that a route's check warns of no more fields than it
  should.
- **The exit codes** are only tested, as is that no input makes the program crash.
- **The calendar** is only tested to put its weekends on Saturday and Sunday.

The proofs rely on three checks that are made on every run. The program rejects a quorum whose
members are too few or aren't all different, a route with a way through it that has no step, and a
version that needs a recused drafter's stamp. It's only tested that those checks reject nothing
more.

The tests in src/cases/ are worked examples, by subject. Other tests compare the output with that of
a slow, plain model, on routes and histories that are drawn at random. Only the examples check the
wording of most refusals, the order of an event's lines in the History, the route's arrows and
parentheses, and free texts. The scripts in test/ run the built program, on inputs as large as 1,000
steps with 20,000 revisions. To run the proofs and then all of the tests:

    stet prove --thorough
    stet test --thorough --scripts
