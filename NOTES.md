# Notes

## Open questions
SPEC.md is a short brief, so these were decided without asking.
- **Is a limit for each expense, or a total?** It's a total for the life of the delegation, shared by all of the owner's horses. It never refills.
- **In what order are people rung?** The owner is first, then the deputies with the shortest chains, and among those, the one whose chain was recorded first.
- **May two chains be added together?** No. One chain has to cover the whole expense, and the shortest that does is charged.
- **May a hand who is also a deputy approve their own call?** Yes, within their authority, since they may be the only deputy there is. The others are still rung.

## Rules that must always hold
1. Nobody spends my money unless a chain of delegations leads from me to them, and every link of it allows that matter, that day and that amount.
2. An approval counts against every limit along its chain, to the cent, and against no other. No limit is ever overspent.
3. Delegating in a circle gives nobody anything extra.
4. I'm not rung in my quiet hours unless the call is urgent.
5. If someone who can say yes is there to be rung, they're rung in their turn, also when the estimate has outgrown the people on the call.
6. I approve only the amount that I named, once, and an approval that anyone was told of is never lost.
7. Only the people on a call hear it.
