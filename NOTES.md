# Notes
There are no open questions.

## Rules that must always hold
1. Nobody spends my money unless a chain of delegations leads from me to them, and every link of it allows that matter, that day and that amount.
2. An approval counts against every limit along its chain, to the cent, and against no other. No limit is ever overspent.
3. Delegating in a circle gives nobody anything extra.
4. I'm not rung in my quiet hours unless the call is urgent.
5. If someone who can say yes is there to be rung, they're rung in their turn, also when the estimate has outgrown the people on the call.
6. I approve only the amount that I named, once, and an approval that anyone was told of is never lost.
7. Only the people on a call hear it. `CALLS` shows its question, and none of its talk, to staff and to the owner.
8. When a lost line or lost authority leaves a call with nobody on it to decide, everyone who can say yes gets another turn.
9. Nobody joins a call unless they were rung for it and can decide it, or they're staff and return to it or take it over as its caller.
10. Once I've cut a deputy off, they hear nothing more of a call that they answered about my horse, beyond what `CALLS` shows to all staff.
11. Once I've been told that a call is kept, it's never lost. It stays open until it ends in exactly one way, which `CALLS` shows for 7 days.
12. Nothing is decided on a kept call from its deadline on.
13. Nobody takes my call over while I'm on it.
14. Only I, or whoever gave a delegation of my authority, can change its limit.
15. Changing a limit changes nothing else about that delegation, and nothing about any other that stands.
16. Whoever is shown my decision is shown the words that I gave with it.
17. However often other phones reconnect, someone who can say yes and stays ready gets each of their turns.
18. Full memory never stops me from signing in, being rung, or taking back my authority.

## Other rules

### Authority
- Authority is judged at the moment of the decision, by the stable's date. A role gives none, and a no takes as much as a yes, but costs nothing.
- Chains aren't added together. One has to cover the whole expense, and the shortest that does is charged. A deputy may delegate wider terms than their own, but only what every link allows can be used.
- A limit is a total for the life of the delegation, shared by all of the owner's horses, and never refills.
- `LIMIT` works up or down, even before the delegation starts or when the quotas are full, and a giver may raise what the owner has lowered. It has no notice of its own, and open calls go on as for anyone who has gained or lost authority. Its refusals are `no_delegation` unless `DELEGATIONS` lists it for that person, then `forbidden`, and then `spent`.
- A delegation ends for good when it expires, or when no unexpired chain leads to its giver, even if that giver is appointed again. But a clock that's set back can revive an expired delegation, and those that hang from it.
- A caller who is also a deputy may decide their own call, even one that they took over, or whose estimate they lowered. They don't count as found, so the others are still rung.

### Whose turn it is
- **The order** is the owner, then the deputies with the shortest chains, and among those, the one whose chain has the older delegation where the two part.
- **A ring** goes to someone who is *due* one: they can decide the call, are connected, may be disturbed, aren't its caller and haven't had their turn. Quiet hours stop a routine ring within a second, but don't end a conversation. No ring is cut short for someone earlier in the order. If nobody is due, the call stays open until somebody is.
- **A turn** is used up by hanging up, or by letting the ring run out. Someone who connects again gets theirs back. A ring for someone who has already been rung in this round is a *repeat*.
- **Three kinds of people lose their place.** Someone whose line has ever dropped or been replaced while this call was ringing them goes behind everyone due who has never been rung for it. Someone due a repeat goes behind everyone else who's due. Someone whose ring has just been cut off by their own new connection goes last of all, and so is rung at once only if nobody else is due.
- **A new round** gives everyone a new turn. One starts when the estimate rises, when the call becomes urgent, and when it loses the last person who answered and can decide it, other than by their `HANGUP`. One also starts when the call has waited, with nobody found and no ring but repeats, for 60 seconds on end, or 30 minutes if it's routine. After that wait, a routine call leaves out those whose last turn ended in their hanging up.
- **A ring that goes on into a new round** gets a fresh 30 seconds, with no notice. That's its person's new turn, so even if it began as a repeat, it no longer counts as waiting.

### Being on a call
- Someone who is being rung isn't on the call. They're told the question and any change to it, and none of the talk.
- Someone who has been rung may answer late, however their ring ended and whatever has changed since, so long as they can decide the call now. If the owner joins a deputy, the owner is the one who's found, the deputy stays on, and either may decide. An `ANSWER` that's too late or uninvited gets `no_call`, before any `no_authority`.
- Whoever answers, returns or takes over hears the last 50 things that were said.
- Someone who answered is taken off as soon as no unexpired chain leads to them from the owner, for any matter or amount: at once for a revocation, and within a second for an expiry. Everyone on the call gets `LEFT` for each, in the order that they answered, and then the search goes on. The caller is never taken off, and nor is someone who only lacks the limit or the matter, or whose chain has yet to start.
- A person may be on several calls, but has one connection. A new one replaces the old, as if its line had dropped.

### Kept calls
- A kept call is over for every command from its deadline on, by the wall clock, and its people are told within a second. Until then it counts towards both quotas on calls, even while it's unattended. If it expires, its 7 days in `CALLS` run from the deadline.
- While its caller is away, it's rung, answered and decided under their name. The others get `LEFT` when the caller goes, and everyone gets `JOINED` when they return. A caller who comes back as a client isn't on the call, and isn't rung for it or able to answer it, even if they own the horse, unless someone takes it over.
- After a restart it has its id, caller, owner, deadline and latest estimate and urgency, or has expired if its deadline has passed. It's unattended, nobody is on it or counts as rung, and its talk is gone.
- `TAKE` stops the taker's ring, and doesn't tell them who is on the call. The former caller is then like anyone else. Its refusals are `forbidden` for a client, then `no_call` unless the call is unattended, then `forbidden` for someone who has ever answered it, even before it was kept or before a restart, and then `full`.

### People and horses
- Taking someone out of the people file, or changing their token or role, cuts them off within a few seconds, as if their line had dropped. It leaves the delegations to and from them for the owner to revoke, so don't give their name to someone else.
- A people file that has a malformed line, or no tokens, is ignored with a line in the log, and the last good one stays in force. But a bad name or role on a well-formed line, as in `Hal 1` or `hal 11`, cuts that person off.
- A person may have several tokens, and each has the role on its own line.
- A public address gets 30 wrong tokens, and then one more every 2 seconds. While it has no tries left, even a right token gets `BYE unauthorized`, unless it has 16 bytes or more. Local and private addresses aren't limited, so behind a local proxy nobody is.
- A client can't find out whether someone else's horse boards here, unless they're that owner's deputy. So `WHO` refuses them with `forbidden` for any name but their own horse's.
- To change a horse's owner, unboard it and board it again.

### Words and listings
- Words with an invisible direction mark, such as U+200F, get `ERR usage`. Extra spaces between words are dropped.
- `DECISIONS` is in the order that the calls were placed, which may not be the order that they were decided.
- `CALLS` has no pages. If its reply would take about a fifth of the relay's memory, the connection that asked is closed instead.

### Quotas and shortages
- The quotas are 5,000 horses, 200 delegations for each owner, 200 open calls, 20 for each caller, and 1,000,000,000.00 in one amount. The last 20 of an owner's delegations are their own, so with 180 or more standing, anyone else gets `ERR full`.
- Someone with 512 KB of notices unread is disconnected, not counting talk that's played back to them.
- With memory full, a request that would be refused anyway gets that refusal, and not `ERR unavailable`.
- With a full disk, a kept call still expires, and people can still talk on it, come and go. But it can't be kept longer, revised, taken over, answered by someone new or ended by a command. A full disk also refuses a new call, and can prevent a restart until there's room.
- While the disk is failing, and not just full, every command is refused and calls stand still, so `CALLS` may show one as open past its deadline. Whoever left meanwhile is taken off their calls within a second of its recovery.
