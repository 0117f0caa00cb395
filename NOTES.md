# Notes

## Open questions
SPEC.md is a short brief, so these were decided without asking.
- **Should two bad phones be able to hold up a call?** They can. Someone who replaces their connection goes last for just one ring, so two who keep doing it pass the ring between them, and nobody behind both is rung. The alternative is to put them behind everyone who hasn't been rung yet.
- **Should everyone get a new turn when a deputy is lost while still being rung?** They don't, since nobody had been found. So the hand may get `WAITING nobody` while an owner who passed is ready, though that owner may still answer.
- **Does a caller who could decide their own call count as someone on it to decide?** No. When the person who was found is lost, everyone gets a new turn all the same.

## Rules that must always hold
1. Nobody spends my money unless a chain of delegations leads from me to them, and every link of it allows that matter, that day and that amount.
2. An approval counts against every limit along its chain, to the cent, and against no other. No limit is ever overspent.
3. Delegating in a circle gives nobody anything extra.
4. I'm not rung in my quiet hours unless the call is urgent.
5. If someone who can say yes is there to be rung, they're rung in their turn, also when the estimate has outgrown the people on the call.
6. I approve only the amount that I named, once, and an approval that anyone was told of is never lost.
7. Only the people on a call hear it.
8. When a lost line or lost authority leaves a call with nobody on it to decide, everyone who can say yes gets another turn.
9. Nobody joins a call unless they were rung for it and can decide it.
10. Once I've cut a deputy off, they hear nothing more of a call that they answered about my horse.

## Other rules
- A limit is a total for the life of the delegation, shared by all of the owner's horses. It never refills.
- The owner is rung first, then the deputies with the shortest chains, and among those, the one whose chain has the older delegation where the two part.
- Chains aren't added together. One has to cover the whole expense, and the shortest that does is charged.
- A hand who is also a deputy may approve their own call, within their authority, even at an estimate that they lowered. The others are still rung.
- Being a hand or a manager gives no authority over expenses.
- A client can't find out whether someone else's horse boards here, unless they're that owner's deputy. So `WHO` refuses them with `forbidden` for any name but their own horse's.
- Saying no takes the same authority as saying yes, costs nothing, and ends the call. Someone who only doesn't want to decide hangs up.
- Authority is judged at the moment of the decision, by the stable's date.
- Someone who answered is taken off the call as soon as no unexpired chain leads to them from the owner, for any matter or amount: at once for a revocation, and within a second for an expiry. Everyone on the call, themselves included, gets `LEFT`, and then the search goes on. Several go one by one, in the order that they answered.
- The caller is never taken off. Someone who has only spent their limit, whom the estimate outgrew, or whose only chain has yet to start, stays and may still talk.
- A deputy may delegate wider terms than their own, but only what every link allows can be used.
- A delegation ends for good when it expires, or when no unexpired chain leads to its giver. Appointing that giver again doesn't bring it back.
- Taking someone out of the people file, or changing their token or role, cuts them off within a few seconds, as if their line had dropped. It leaves the delegations to and from them for the owner to revoke. Don't give their name to someone else.
- A people file that has a malformed line, or no tokens, is ignored with a line in the log, and the last good one stays in force.
- A public address gets 30 wrong tokens, and then one more every 2 seconds. While it has no tries left, even a right token gets `BYE unauthorized`, unless it has 16 bytes or more. Local and private addresses aren't limited, so behind a local proxy nobody is.
- A person may have several tokens, and each has the role on its own line.
- While the disk is failing, and not just full, every command is refused and calls stand still. Whoever left meanwhile is taken off their calls within a second of its recovery.
- An urgent call rings in the same order as any other. Quiet hours stop a routine ring within a second, but don't end a conversation.
- A call with nobody to ring stays open, and rings whoever becomes available. It ends if its caller hangs up or is disconnected, and open calls don't survive a restart.
- A ring isn't cut short because someone earlier in the order becomes available.
- Each person is rung once for a call. They get another turn if the estimate rises, the call becomes urgent, or they connect again. For whoever is being rung at the time, that turn is a fresh 30 seconds of the same ring.
- Anyone who has ever been rung for a call, and isn't on it, may answer while it has nobody found, however their ring ended and whatever has changed since. If they can't decide it now, they get `ERR no_authority`. Any other `ANSWER` gets `ERR no_call`.
- When a call had found someone, and is left with nobody who answered and can decide it, everyone gets a new turn, in the usual order. That includes a line that drops or is replaced. A `HANGUP` only passes the call on.
- A person may be on several calls, but has one connection. A new one replaces the old, as if its line had dropped. So if they were being rung, the next person who's due is rung, and the new connection gets its turn afterwards in the usual order, or at once if nobody else is due.
- Being rung isn't being on a call. That person is told the question and any change to it, and none of the talk.
- `DECISIONS` is in the order that the calls were placed, which may not be the order that they were decided.
- Whoever answers hears the last 50 things that were said. Talk isn't saved, and has no speed limit.
- To change a horse's owner, unboard it and board it again.
- The last 20 of an owner's 200 delegations are their own: with 180 or more standing, anyone else gets `ERR full`. Saved delegations all stay, whoever gave them.
- The quotas are 5,000 horses, 200 delegations for each owner, 200 open calls, 20 for each caller, and 1,000,000,000.00 in one amount. Someone with 512 KB of notices unread is disconnected. Decisions are kept for good, in memory as well as on disk.
