# Who Can Say Yes
A call relay for a boarding stable. A hand calls about a horse's expense, and the relay rings the people who may approve it, one at a time, and carries the conversation. Owners say who may decide for them, for which matters, up to what total and on which dates, and deputies may delegate further. If the estimate outgrows the people on the call, the relay rings someone with more authority. A hand who can't hold the line may keep the call, which then waits for its answer for up to three days.

## Running it
Build it with `stet build`. The people file has a name, a role and a secret token on each line, and is read again when it changes. Role 0 is a client (an owner or a deputy), 1 is a hand, who may also place calls, and 2 is a manager, who may also say who owns each horse.

    for person in "meg 2" "hal 1" "ann 0" "bo 0"; do
      echo "$person $(od -An -N16 -tx1 /dev/urandom | tr -d ' ')"
    done > people
    tmp/main --listen 127.0.0.1:7000 --people people --zone America/New_York

Data is saved in `data`, or in the folder that `--data` names. The relay speaks plain TCP, so put a TLS proxy or a VPN between it and any network that you don't trust.

Decisions are kept in memory as well as on disk. `STET_MEMORY` sets the relay's limit, which is otherwise all that the machine or container has. Memory counts as full once data takes half of it. `CALL` and `SAY` then get `ERR unavailable`, and so does `DELEGATE` at 55%. The rest is left for signing in, ringing, playing talk back, deciding the open calls, `LIMIT` and `REVOKE`.
- `STET_MEMORY=48M` holds about 16,000 decisions of 1 KB. What's left is enough for 200 open calls, with a few dozen people connected and a few of them rung for each call.
- **The full quotas need `STET_MEMORY=512M`.** That's for 200 calls that each go through 200 connected deputies. Ringing them all was run in 192M. The rest is an estimate, for their all answering and hanging up too.
- If the data already takes over half of the limit, as an older build could leave it, raise the limit.

Connect with any line client, such as `nc 127.0.0.1 7000`, and send `HELLO` and your token. Here all four have done that. `>` marks what each sends, and `<` what they receive:

    meg> BOARD star ann
    meg< OK
    ann> DELEGATE ann bo vet,farrier 300 2027-01-01 2099-12-31
    ann< OK 1
    ann> QUIET 00:00 00:00
    ann< OK
    hal> CALL star vet 120 routine lame on the left fore
    hal< * RINGING 1 bo
    hal< OK 1
    bo< * RING 1 hal star vet 120.00 routine lame on the left fore
    bo> ANSWER 1
    bo< * FOUND 1 bo
    bo< OK 120.00
    hal< * JOINED 1 bo
    hal< * FOUND 1 bo
    hal> ESTIMATE 1 450
    hal< * ESTIMATE 1 450.00
    hal< * WAITING 1 quiet
    hal< OK
    hal> URGENT 1
    hal< * URGENT 1
    hal< * RINGING 1 ann
    hal< OK
    ann< * RING 1 hal star vet 450.00 urgent lame on the left fore
    ann> ANSWER 1
    ann< * FOUND 1 ann
    ann< OK 450.00
    ann> APPROVE 1 450
    ann< * DECIDED 1 approved 450.00 ann
    ann< OK

## The protocol
A request is one line of UTF-8, of up to 1,024 bytes. Its reply ends with a line that starts with `OK` or `ERR`. Lines that start with `*` are notices, which can arrive at any time, and those that a request causes come before its reply. `BYE` and a reason ends the connection.

A name is up to 32 lower-case letters, digits and hyphens. An amount is like `80` or `80.25`, and a date is like `2027-01-31`. The matters are `vet`, `farrier`, `dental`, `feed`, `tack`, `transport` and `other`.

| Request | Who | What it does |
|-|-|-|
| `HELLO token` | anyone | Signs in, and replies `OK name role`. It has to come first. |
| `BOARD horse owner`, `UNBOARD horse` | a manager | Adds or removes a horse. |
| `HORSES` | anyone | Lists `HORSE horse owner`. A client sees only their own. |
| `DELEGATE owner deputy matters limit first last` | the owner or a deputy | Passes on the owner's authority, and replies `OK id`. `matters` is `all`, or a list with commas. Both dates are included. |
| `REVOKE owner id` | the owner, its giver or its deputy | Ends a delegation. |
| `LIMIT owner id amount` | the owner or its giver | Makes that amount a delegation's total limit, at once, and changes nothing else about it. It can't be less than what the delegation has spent. |
| `DELEGATIONS owner` | anyone | Lists `DELEGATION id giver deputy matters limit first last spent`, for those that you could revoke. |
| `QUIET from until [zone]`, `QUIET off` | anyone | Sets your quiet hours, as in `QUIET 22:00 07:00 Asia/Tokyo`. Equal times mean all day. The default zone is the stable's. |
| `WHO horse matter amount` | staff or the owner | Lists `PERSON name ready\|quiet\|away` for all who could say yes, in ringing order. |
| `CALL horse matter estimate routine\|urgent reason…` | staff | Places a call, and replies `OK id`. |
| `ANSWER id` | anyone who has been rung for it, while nobody is found, and its owner even then | Joins the call, and replies `OK estimate`. |
| `SAY id words…` | anyone on the call | Speaks to the others. It replies `OK unattended` if the caller is away, and so may never hear it. |
| `ESTIMATE id amount`, `URGENT id` | the caller | Revises the call. |
| `KEEP id minutes` | the caller | Keeps the call for 1 to 4,320 minutes from now, even if their line drops or the relay restarts. They're back on it when they sign in as staff. |
| `TAKE id` | staff who have never answered it | Makes you the caller of a kept call whose caller is away, and replies `OK estimate`. |
| `CALLS` | anyone | Lists the open calls, and the kept ones that ended in the last 7 days, as `CALL id status time caller horse matter estimate urgency reason…`. A client sees those placed while they owned the horse. |
| `APPROVE id amount [words…]`, `DENY id amount [words…]` | anyone on the call with the authority | Decides and ends the call. The amount has to be the present estimate. Any words are saved with the decision. |
| `HANGUP id` | anyone on the call, or being rung | Passes the call on. From the caller, it ends it. |
| `DECISIONS owner [before-id]` | anyone | Lists the newest 100 as `DECISION id time approved\|denied owner>deputy>… caller horse matter amount urgency reason…`. Staff and the owner see all, and a deputy sees those that went through them. |

**Put any condition in the decision itself,** as in `APPROVE 1 200 no penicillin`, and not in a `SAY`. Talk isn't saved, and is gone when the call ends. A decision's words directly follow its line in `DECISIONS` and in `CALLS`, as `NOTE id words…`.

A call's status is `open` (not kept), `kept`, `unattended`, `approved`, `denied`, `expired`, `hangup` or `unboarded`. Its time is `-` for `open`, the deadline for `kept`, `unattended` and `expired`, and otherwise when it ended. Times are in UTC, like `2027-01-08T03:00:01.015402Z`.

| Notice | Meaning |
|-|-|
| `RING id caller horse matter estimate urgency reason…` | You're being rung, for 30 seconds. They start again if everyone gets a new turn, as when the estimate rises or the call becomes urgent. |
| `STOP id` | You no longer are. |
| `RINGING id name` | The relay is ringing this person. |
| `FOUND id name` | This person is on the call, and can decide it. |
| `WAITING id quiet\|nobody` | There's nobody to ring for now. With `quiet`, an urgent call would reach someone. People are rung again after 60 seconds, or 30 minutes for a routine call. |
| `JOINED id name`, `LEFT id name`, `SAID id name words…` | The conversation. A `LEFT` with your own name means that you've been taken off the call, since no unexpired chain leads to you from the owner. A `JOINED` with your own name means that you're on it as its caller. |
| `ESTIMATE id amount`, `URGENT id` | The caller has revised the call. |
| `KEPT id deadline` | The call is on disk, and stays open until then unless it's ended. |
| `DECIDED id approved\|denied amount name` | The decision, which is already on disk. |
| `NOTE id words…` | The words that were given with the decision, if any. It directly follows `DECIDED`. |
| `ENDED id hangup\|dropped\|unboarded\|expired` | The call is over, with no decision. |

src/refusal.stet explains each word that can follow `ERR`, except two. `unavailable` means that the change couldn't be saved, or that memory is full. After `uncertain`, or no reply, it may have been, so look before you send it again. NOTES.md has the finer rules.

## How sure it is
The numbers are those of the rules in NOTES.md. The proofs are about calls that return, and a panic in a change saves and sends nothing. They trust the libraries for the store and for time zones.

### Proved
Two gaps apply throughout:
- "Goes through exactly when" is about the rule's own answer. A command that the rule allows is still refused if it can't be saved, as when the disk or memory is full. That nothing else refuses it on the way is only tested.
- The rules go by a call's present owner, deadline and question, which includes its estimate and urgency. What `CALL`, `ESTIMATE`, `URGENT` and `KEEP` set is proved. That other commands, such as `ANSWER` and `TAKE`, leave these alone is only tested.

**Authority and money (1, 2, 3, 6, 14, 15, 16),** in src/delegations.stet, src/books.stet, src/decisions.stet and src/notices.stet:
- A new call's owner is whoever owns the horse then.
- A yes or a no goes through exactly when the person is on the open call, names its present estimate, and is its owner or has a chain of delegations from them. Each link has to allow that matter, the stable's date, and that amount on top of what it has spent.
- A yes charges its amount once to each link of the person's shortest such chain, and to no other delegation. A no charges nothing. Either one ends the call, and is recorded with its question, its caller, who decided and their words.
- A `DECIDED` notice is made from just the verdict, the amount, the person and the words that are in that record.
- The chain that's used passes nobody twice, and going round a circle would qualify nobody more.
- `DELEGATE` to someone in the people file goes through exactly when the giver is the owner or has an unexpired chain from them, the dates make sense, and there's room. The owner has room while fewer than 200 of their delegations stand, and anyone else while fewer than 180 do.
- A new delegation's giver is the person who asked, and its id has never been used for that owner.
- Exactly the owner, the giver and the deputy can revoke one. Giving and revoking drop the links that have expired or are cut off, and leave the others alone, with what they have spent.
- `LIMIT` goes through exactly when the delegation hasn't expired or been cut off, the person is the owner or its giver, and the amount is at least what it has spent. It sets that one limit, and changes nothing else about any delegation, their order or the next id. Nothing else changes a limit.

**Ringing (4, 5, 8),** in src/switchboard.stet, src/calls.stet and src/quiet.stet. An *update* is when the relay looks again at who is on each call and whom to ring.
- A `RING` is issued only to someone who can decide the call. Unless the call is urgent, their own clock is then outside their quiet hours. Only they can change those hours, and only the caller can send `URGENT`.
- Those who qualify are in this order: the owner, then by the length of their shortest chain, and then by the older delegation where those chains part.
- An update follows every command that goes through, but `SAY`. Then for each call, either someone who answered can decide it at its present estimate, or someone who can is being rung, or there's nobody who may be rung.
- A new ring goes to the first in that order who is due one: they're connected, may be disturbed, aren't the caller and haven't had their turn.
- There are three exceptions. Someone due a repeat (NOTES.md) comes after everyone else who's due. Someone who replaces their connection while being rung gets the next ring only if nobody else is due. Someone whose line dropped during a ring comes after everyone due who has never been rung.
- A ring is set for 30 seconds, and is over at the first update after that. When a call becomes dearer or urgent, everyone gets a new turn, and any ring that goes on is set for 30 seconds from then.
- When a call loses the last person who answered and could decide it, everyone gets a new turn, unless it was by a `HANGUP`.
- Once an urgent call has had nobody found and no ring but repeats for 60 seconds, the next update gives everyone a new turn, and any ring that goes on is set for 30 seconds from then. A routine call takes 30 minutes, and leaves out those who hung up on their last turn.
- Unboarding a horse ends its calls and no others.

**Who hears a call (7, 9, 10),** in src/notices.stet, src/switchboard.stet and src/queries.stet:
- A notice about a call is queued only for those who are on it at that moment, or being rung for it. Someone who is being rung gets only `RING`, `ESTIMATE`, `URGENT` and `STOP`.
- A person joins only by their own `ANSWER` or `TAKE`, or by signing in. `ANSWER` goes through exactly when they have been rung for the call, aren't on it or its caller, and can decide it, and either nobody is found or they're its owner. Nobody is on a call twice, and hanging up takes them off it.
- `TAKE` goes through only for staff who have never answered the call. Signing in puts someone back on their own calls if they're staff, and changes no call's caller.
- Each update takes off exactly those who answered and to whom no unexpired chain leads from the owner. So none of them is left on a call after a `REVOKE`, or any other command but `SAY`.
- What a call keeps of its talk is read only to play it back to someone on it.
- `HORSES`, `DELEGATIONS`, `WHO` and `DECISIONS` give away nothing of a call's talk, or of an open call that isn't kept. The proof leaves out what's saved of a kept call, such as its question and its caller.
- A connection that has been replaced can run no command, and takes no more queued notices.

**Kept calls (11, 12, 13),** in src/commands.stet, src/switchboard.stet, src/call_board.stet and src/keeping.stet:
- Only a caller who is on the call can keep it, and its deadline is then that many minutes away. Before its deadline, nobody's signing in or out ends it, and no command does but a decision on it, its caller's `HANGUP` or its horse's `UNBOARD`.
- No yes or no goes through from the deadline on, whatever the timer is doing.
- A call's caller never changes while they're on it.
- `CALLS` has every open call, and every call whose end was recorded for a time in the last 7 days, with that outcome and time, and the words of any decision on it. It has no call that ended earlier. Clearing out old records spares any that's under 7 days old.
- A client's `CALLS` list has exactly those placed while they owned the horse. That each person is sent their own list is only tested.

**Signing in,** in src/people.stet: nobody signs in unless the library's limit on wrong guesses has let their try through. That limit doesn't apply to local and private addresses, such as a proxy's, or to tokens of 16 bytes or more.

src/commands.stet proves that these rules are handed the person and the arguments of the command, except for `CALLS` and `UNBOARD`. src/main.stet rules out other ways to reach them.

### Checked on every change
These are tested as the relay runs (src/state.stet and src/audit.stet), and a change that fails one isn't saved. They cover commands that are added later, but they don't look at a delegation's dates.
- A decision's links lead from the owner, one to the next, and pass nobody twice. Each allows its matter and its amount.
- A decision is saved only together with its charges, and then never changes.
- What a delegation has spent moves only by the approvals that name it, and never passes its limit.
- A delegation keeps its giver, its deputy and all its terms but the limit, and one that has been dropped never comes back.
- A new limit is saved only if nothing else about that owner's delegations changes with it.
- A kept call's caller, owner, question and deadline, and who has answered it, are saved with each change to them. They stay saved until its end is.
- A kept call's end is recorded once, and isn't rewritten. It's an expiry at the deadline, or comes before it, and it agrees with any decision.

### Only tested
- **Before the proofs start:** reading a request, the rest of signing in (including that wrong guesses are counted by address, and who counts as staff), roles, and that the rules are given the zone from `--zone`.
- **After they end:** the wording of notices and replies, which refusal is given, that each notice which is due is sent, and its way from the queue to the socket.
- **Between commands:** that the calls are brought up to date every second, which is what takes off a deputy at midnight, ends a call at its deadline and rings people again, and when someone comes or goes, and that someone leaves their calls when their line drops or their token is taken away.
- **The disk:** that nobody is told of an approval, a new limit or a kept call until it's saved, that it then survives a crash, and that kept calls are opened again after a restart.
- **Turns:** that a `HANGUP` is noted as hanging up, and a line that's lost during a ring as a lost ring. The proofs cover one update at a time, so it's only tested that the updates add up to rule 17, that other phones can't keep a ready person from their turns.
- **A decision's words:** that the `NOTE` is written out after each notice and each line of a listing, and that `SAY` replies `OK unattended`.
- **Full memory:** all of rule 18, and the sizes under "Running it".
- **Taking over:** that `TAKE` goes through when it should, and the quota on it.
- **The listings:** the order of `CALLS` and the rest of what its lines say, what `HORSES`, `DELEGATIONS`, `WHO` and `DECISIONS` show, and to whom, and that no reply tells a client about another owner's horses.

Random days at a stable are compared with a plain model (src/commands.tests). The whole server is run across the stable's midnight, and against races, crashes and a failing disk (src/scenes/), and tokens are guessed from a public address (src/talk.tests). The built relay is run with its quotas and its memory full (test/). The script in slow/ rings calls for five minutes with memory full, and is run by hand.
