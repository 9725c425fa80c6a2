# Notes

## Open questions
SPEC.md is silent on these. Where one answer approves less, the program takes that one.

- **Does a stamp come back if its field is changed back?** It doesn't. A lapsed stamp has to be collected again.
- **Can one objection hold up a quorum?** It can. A step with an unanswered objection isn't complete, however many others have stamped.
- **May someone object when the sheet isn't on their desk,** say after their quorum has been met? They may not, and the report lists the refusal.
- **May a route approve a version with no stamps at all?** It may not. Every way through a route needs a step.
- **May the drafter stamp their own proposal?** They may, if the route names them.

## Rules that must always hold
1. A proposal is approved exactly when every step on the route for its current version is complete.
2. My stamp never counts for a value that I didn't see. It lapses when a field that it covers changes.
3. I'm not asked again for an edit that doesn't concern me. My stamp survives every other edit.
4. One person counts once toward a quorum, even as a deputy, and so does one seat.
5. Only I or my deputy can stamp for me, and only when the sheet has reached my step.
6. Nobody stamps over my objection. It holds until the fields that it's about change, or until I stamp, or the member that I stood in for does.
7. A sheet that isn't approved is always on somebody's desk.
