# Notes

## Open questions
- **Does a repeat still count as waiting once it has had its fresh 30 seconds?** It doesn't, since those are that person's new turn. So if Bo alone can be rung, and his repeat runs on from 120 seconds to 150, the next turns come at 210, and not at 180.

## Rules that must always hold
1. Nobody spends my money unless a chain of delegations leads from me to them, and every link of it allows that matter, that day and that amount.
2. An approval counts against every limit along its chain, to the cent, and against no other. No limit is ever overspent.
3. Delegating in a circle gives nobody anything extra.
4. I'm not rung in my quiet hours unless the call is urgent.
5. If someone who can say yes is there to be rung, they're rung in their turn, also when the estimate has outgrown the people on the call.
6. I approve only the amount that I named, once, and an approval that anyone was told of is never lost.
7. Only the people on a call hear it. `CALLS` shows its question, and none of its talk, to staff and to the owner.
8. When a lost line or lost authority leaves a call with nobody on it to decide, everyone who can say yes gets another turn.
9. Nobody joins a call unless they were rung for it and can decide it, or they're staff and return to it or take it over as its caller.
10. Once I've cut a deputy off, they hear nothing more of a call that they answered about my horse, beyond what `CALLS` shows to all staff.
11. Once I've been told that a call is kept, it's never lost. It stays open until it ends in exactly one way, which `CALLS` shows for 7 days.
12. Nothing is decided on a kept call from its deadline on.
13. Nobody takes my call over while I'm on it.
14. Only I, or whoever gave a delegation of my authority, can change its limit.
15. Changing a limit changes nothing else about that delegation, and nothing about any other that stands.
16. Whoever is shown my decision is shown the words that I gave with it.
17. However often other phones reconnect, someone who can say yes and stays ready gets each of their turns.
18. Full memory never stops me from signing in, being rung, or taking back my authority.

## Other rules
- A limit is a total for the life of the delegation, shared by all of the owner's horses. It never refills, but `LIMIT` changes the total, up or down, even before the delegation starts or when the quotas or the relay's memory are full.
- `LIMIT` is refused with `no_delegation` unless `DELEGATIONS` lists it for that person, then `forbidden` unless they're the owner or its giver, and then `spent`. To stop further spending, name exactly what has been spent.
- A giver may raise a limit that the owner has lowered. The last word counts.
- A new limit counts at once, also for open calls, which go on as for anyone who has gained or lost authority. It has no notice of its own, and leaves past decisions as they are.
- The owner is rung first, then the deputies with the shortest chains, and among those, the one whose chain has the older delegation where the two part.
- Chains aren't added together. One has to cover the whole expense, and the shortest that does is charged.
- A hand who is also a deputy may approve their own call, within their authority, even at an estimate that they lowered. The others are still rung.
- Being a hand or a manager gives no authority over expenses.
- A client can't find out whether someone else's horse boards here, unless they're that owner's deputy. So `WHO` refuses them with `forbidden` for any name but their own horse's.
- Saying no takes the same authority as saying yes, costs nothing, and ends the call. Someone who only doesn't want to decide hangs up.
- Authority is judged at the moment of the decision, by the stable's date.
- Someone who answered is taken off the call as soon as no unexpired chain leads to them from the owner, for any matter or amount: at once for a revocation, and within a second for an expiry. Everyone on the call, themselves included, gets `LEFT`, and then the search goes on. Several go one by one, in the order that they answered.
- The caller is never taken off. Someone who has only spent their limit or had it lowered, whom the estimate outgrew, or whose only chain has yet to start, stays and may still talk.
- A deputy may delegate wider terms than their own, but only what every link allows can be used.
- A delegation ends for good when it expires, or when no unexpired chain leads to its giver. Appointing that giver again doesn't bring it back. But a clock that's set back can revive an expired delegation, and those that hang from it.
- Taking someone out of the people file, or changing their token or role, cuts them off within a few seconds, as if their line had dropped. It leaves the delegations to and from them for the owner to revoke. Don't give their name to someone else.
- A people file that has a malformed line, or no tokens, is ignored with a line in the log, and the last good one stays in force. But a bad name or role on a well-formed line, as in `Hal 1` or `hal 11`, cuts that person off.
- Words with an invisible direction mark, such as U+200F, get `ERR usage`.
- A public address gets 30 wrong tokens, and then one more every 2 seconds. While it has no tries left, even a right token gets `BYE unauthorized`, unless it has 16 bytes or more. Local and private addresses aren't limited, so behind a local proxy nobody is.
- A person may have several tokens, and each has the role on its own line.
- While the disk is failing, and not just full, every command is refused and calls stand still, so `CALLS` may show one as open past its deadline. Whoever left meanwhile is taken off their calls within a second of its recovery.
- An urgent call rings in the same order as any other. Quiet hours stop a routine ring within a second, but don't end a conversation.
- A call with nobody to ring stays open, and rings whoever becomes available. It ends if its caller hangs up. Unless it's kept, it also ends with its caller's line or a restart.
- A kept call ends within a second of its deadline, by the wall clock, and every command treats it as over from the deadline on. Until then it counts towards both quotas on calls, even while it's unattended.
- When a kept call's caller loses their line, the others get `LEFT`, and it's rung, answered and decided as ever, under that caller's name. When they sign in again as staff, everyone on it gets `JOINED`, themselves included. Replacing a connection is leaving and returning.
- A kept call doesn't ring its own caller if they come back as a client, even if they own the horse. They aren't on it, and can't answer it, until they sign in as staff or someone takes it over.
- After a restart, a kept call has its id, caller, owner, deadline and latest estimate and urgency. It's unattended, nobody is on it or counts as rung, and its talk is gone. If its deadline has passed, it has expired.
- `TAKE` is refused with `forbidden` for a client, then `no_call` unless the call is unattended, then `forbidden` for someone who has ever answered it, even before it was kept or before a restart, and then `full` for someone with 20 calls. It stops the taker's ring, and doesn't tell them who is on the call. The former caller is then like anyone else.
- Someone who takes a call over may decide it, like any caller who is a deputy, even at an estimate that they lowered.
- `CALLS` shows staff every call, and anyone else those that were placed while they owned the horse. An expired call's 7 days run from its deadline.
- With a full disk, a kept call still expires, and people can still talk on it, come and go. But it can't be kept longer, revised, taken over, answered by someone new or ended by a command. A full disk also refuses a new call, and can prevent a restart until there's room.
- With memory full, a request that would be refused anyway gets that refusal, and not `ERR unavailable`.
- `CALLS` has no pages. If its reply would take about a fifth of the relay's memory, the connection that asked is closed instead.
- A ring isn't cut short because someone earlier in the order becomes available.
- Each person is rung once for a call. They get another turn if the estimate rises, the call becomes urgent, or they connect again. For whoever is being rung at the time, that turn is a fresh 30 seconds of the same ring.
- A ring is a *repeat* if that person has already been rung since everyone last got a new turn, counting a ring that went on through that moment. Someone due a repeat goes behind everyone else who's due.
- When an urgent call has had nobody found, and no ring but repeats, for 60 seconds on end, everyone gets a new turn. A routine call does that after 30 minutes, but not for those who hung up. If that comes during a ring, the ring gets its fresh 30 seconds, with no notice. Quiet hours hold throughout.
- Hanging up on a routine call counts only until that person's next turn. If they're rung again, as for a higher estimate, and let that ring out, they're rung again after 30 minutes.
- Anyone who has ever been rung for a call, and isn't on it, may answer while it has nobody found, however their ring ended and whatever has changed since. If they can't decide it now, they get `ERR no_authority`. Its owner, once rung, may answer even though a deputy is found. The owner is then the one who's found, the deputy stays on, and either may decide. Any other `ANSWER` gets `ERR no_call`.
- When a call had found someone, and is left with nobody who answered and can decide it, everyone gets a new turn, in the usual order. That includes a line that drops or is replaced. A `HANGUP` only passes the call on. A caller who could decide it doesn't count as found, and losing someone who is only being rung gives nobody a new turn.
- A person may be on several calls, but has one connection. A new one replaces the old, as if its line had dropped. So if they were being rung, the next person who's due is rung, and the new connection gets its turn afterwards, or at once if nobody else is due.
- Someone whose line drops or is replaced while they're being rung goes, for the rest of that call, behind everyone due who has never been rung for it.
- Being rung isn't being on a call. That person is told the question and any change to it, and none of the talk.
- `DECISIONS` is in the order that the calls were placed, which may not be the order that they were decided.
- Whoever answers, returns or takes over hears the last 50 things that were said. Talk isn't saved, and has no speed limit.
- To change a horse's owner, unboard it and board it again.
- The last 20 of an owner's 200 delegations are their own: with 180 or more standing, anyone else gets `ERR full`. Saved delegations all stay, whoever gave them.
- The quotas are 5,000 horses, 200 delegations for each owner, 200 open calls, 20 for each caller, and 1,000,000,000.00 in one amount. Someone with 512 KB of notices unread is disconnected, not counting talk that's played back to them. Decisions are kept for good, in memory as well as on disk.
