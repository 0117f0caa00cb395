# Who Can Say Yes
This is a call relay for a boarding stable. When a horse needs a vet or a new shoe and its owner is away, a stable hand calls the relay, which finds someone who may approve the expense.

Owners say who may decide for them, for which matters, up to what total and on which dates, and those deputies may delegate further. The relay rings the owner and then the deputies, one at a time, and carries the conversation. It breaks someone's quiet hours only for an urgent call. If the estimate outgrows the people on the call, it rings someone with more authority.

A call normally ends if its caller's line drops or the relay restarts. A hand who can't hold the line may *keep* the call, which then waits for its answer for up to three days.

## A first call
The relay reads who may sign in from a people file, which has a name, a role and a secret token on each line. Role 0 is a client, who is an owner or a deputy. Role 1 is a hand, who may also place calls, and role 2 is a manager, who may also say who owns each horse. Hands and managers are the staff.

These commands build the relay, and start it for four people. Their tokens are only for trying it out.

    stet build
    cat > people <<END
    meg 2 meg-0123456789abcdef
    hal 1 hal-0123456789abcdef
    ann 0 ann-0123456789abcdef
    bo 0 bo-0123456789abcdef
    END
    tmp/main --listen 127.0.0.1:7000 --people people --zone America/New_York

Open a terminal for each person, and connect it with a line client, such as `nc 127.0.0.1 7000`. Below, `>` marks what a person types, and `<` marks what they receive. First they each sign in, which they have to do within a minute of connecting.

    meg> HELLO meg-0123456789abcdef
    meg< OK meg manager
    hal> HELLO hal-0123456789abcdef
    hal< OK hal hand
    ann> HELLO ann-0123456789abcdef
    ann< OK ann client
    bo> HELLO bo-0123456789abcdef
    bo< OK bo client

Meg records that Ann owns Star. Ann lets Bo approve 300.00 in all for the vet and the farrier, and asks not to be disturbed at any hour.

    meg> BOARD star ann
    meg< OK
    ann> DELEGATE ann bo vet,farrier 300 2027-01-01 2099-12-31
    ann< OK 1
    ann> QUIET 00:00 00:00
    ann< OK

Hal finds Star lame, and calls. Since Ann is quiet, the relay rings Bo, who answers. A ring lasts for 30 seconds, so if you take longer you'll see a few more notices, but you can still answer.

    hal> CALL star vet 120 routine lame on the left fore
    hal< * RINGING 1 bo
    hal< OK 1
    bo< * RING 1 hal star vet 120.00 routine lame on the left fore
    bo> ANSWER 1
    bo< * FOUND 1 bo
    bo< OK 120.00
    hal< * JOINED 1 bo
    hal< * FOUND 1 bo

The estimate rises past Bo's limit. Only Ann can approve it now, and the relay won't ring her until Hal makes the call urgent.

    hal> ESTIMATE 1 450
    hal< * ESTIMATE 1 450.00
    hal< * WAITING 1 quiet
    hal< OK
    bo< * ESTIMATE 1 450.00
    bo< * WAITING 1 quiet
    hal> URGENT 1
    hal< * URGENT 1
    hal< * RINGING 1 ann
    hal< OK
    bo< * URGENT 1
    bo< * RINGING 1 ann
    ann< * RING 1 hal star vet 450.00 urgent lame on the left fore

Ann answers and approves, and everyone on the call is told.

    ann> ANSWER 1
    ann< * FOUND 1 ann
    ann< OK 450.00
    hal< * JOINED 1 ann
    hal< * FOUND 1 ann
    bo< * JOINED 1 ann
    bo< * FOUND 1 ann
    ann> APPROVE 1 450
    ann< * DECIDED 1 approved 450.00 ann
    ann< OK
    hal< * DECIDED 1 approved 450.00 ann
    bo< * DECIDED 1 approved 450.00 ann

## The protocol
A request is one line of UTF-8, of up to 1,024 bytes. Its reply ends with a line that starts with `OK` or `ERR`. Lines that start with `*` are notices, which can arrive at any time, and those that a request causes come before its reply. A line that starts with `BYE` ends the connection, and gives the reason. NOTES.md has the finer rules, such as whose turn it is to be rung.

A name is up to 32 lower-case letters, digits and hyphens. An amount is like `80` or `80.25`, and a date is like `2027-01-31`. The matters are `vet`, `farrier`, `dental`, `feed`, `tack`, `transport` and `other`.

### Requests
| Request | Who | What it does |
|-|-|-|
| `HELLO token` | anyone | Signs in, and replies `OK name role`. It has to come first. |
| `BOARD horse owner`, `UNBOARD horse` | a manager | Adds or removes a horse. |
| `HORSES` | anyone | Lists `HORSE horse owner`. A client sees only their own. |
| `DELEGATE owner deputy matters limit first last` | the owner or a deputy | Passes on the owner's authority, and replies `OK id`. `matters` is `all`, or a list with commas. Both dates are included. |
| `REVOKE owner id` | the owner, its giver or its deputy | Ends a delegation. |
| `LIMIT owner id amount` | the owner or its giver | Makes that amount a delegation's total limit, at once, and changes nothing else about it. It can't be less than what the delegation has spent, so name exactly that to stop further spending. |
| `DELEGATIONS owner` | anyone | Lists `DELEGATION id giver deputy matters limit first last spent`, for those that you could revoke. |
| `QUIET from until [zone]`, `QUIET off` | anyone | Sets your quiet hours, as in `QUIET 22:00 07:00 Asia/Tokyo`. Equal times mean all day. The default zone is the stable's. |
| `WHO horse matter amount` | staff or the owner | Lists `PERSON name ready\|quiet\|away` for all who could say yes, in ringing order. |
| `CALL horse matter estimate routine\|urgent reason…` | staff | Places a call, and replies `OK id`. |
| `ANSWER id` | anyone who has been rung for it | Joins the call, and replies `OK estimate`. Once someone is found, only the owner may still join. |
| `SAY id words…` | anyone on the call | Speaks to the others. It replies `OK unattended` if the caller is away, and so may never hear it. |
| `ESTIMATE id amount`, `URGENT id` | the caller | Revises the call. |
| `KEEP id minutes` | the caller | Keeps the call for 1 to 4,320 minutes from now, even if their line drops or the relay restarts. They're back on it when they sign in as staff. |
| `TAKE id` | staff who have never answered it | Makes you the caller of a kept call whose caller is away, and replies `OK estimate`. |
| `CALLS` | anyone | Lists the open calls, and the kept ones that ended in the last 7 days, as `CALL id status time caller horse matter estimate urgency reason…`. Staff see them all, and a client sees those placed while they owned the horse. |
| `APPROVE id amount [words…]`, `DENY id amount [words…]` | anyone on the call with the authority | Decides and ends the call. The amount has to be the present estimate. Any words are saved with the decision. |
| `HANGUP id` | anyone on the call, or being rung | Passes the call on. From the caller, it ends it. |
| `DECISIONS owner [before-id]` | anyone | Lists the newest 100 as `DECISION id time approved\|denied owner>deputy>… caller horse matter amount urgency reason…`. Staff and the owner see all, and a deputy sees those that went through them. |

**Put any condition in the decision itself,** as in `APPROVE 1 200 no penicillin`, and not in a `SAY`. Talk isn't saved, and is gone when the call ends. A decision's words directly follow its line in `DECISIONS` and in `CALLS`, as `NOTE id words…`.

A call's status is `open` (not kept), `kept`, `unattended`, `approved`, `denied`, `expired`, `hangup` or `unboarded`. Its time is `-` for `open`, the deadline for `kept`, `unattended` and `expired`, and otherwise when it ended. Times are in UTC, like `2027-01-08T03:00:01.015402Z`.

### Notices
| Notice | Meaning |
|-|-|
| `RING id caller horse matter estimate urgency reason…` | You're being rung, for 30 seconds. They start again if everyone gets a new turn, as when the estimate rises or the call becomes urgent. |
| `STOP id` | You no longer are. |
| `RINGING id name` | The relay is ringing this person. |
| `FOUND id name` | This person is on the call, and can decide it. |
| `WAITING id quiet\|nobody` | There's nobody to ring for now. With `quiet`, an urgent call would reach someone. People are rung again after 60 seconds, or 30 minutes for a routine call. |
| `JOINED id name`, `LEFT id name`, `SAID id name words…` | The conversation. A `LEFT` with your own name means that you've been taken off the call, since no unexpired chain leads to you from the owner. A `JOINED` with your own name means that you're on it as its caller. |
| `ESTIMATE id amount`, `URGENT id` | The caller has revised the call. |
| `KEPT id deadline` | The call is on disk, and stays open until then unless it's ended. |
| `DECIDED id approved\|denied amount name` | The decision, which is already on disk. |
| `NOTE id words…` | The words that were given with the decision, if any. It directly follows `DECIDED`. |
| `ENDED id hangup\|dropped\|unboarded\|expired` | The call is over, with no decision. |

### Refusals
One of these words follows `ERR`. A request that gets any but the last has changed nothing.

| Word | Meaning |
|-|-|
| `unknown` | There's no such command. |
| `usage` | An argument is missing, extra, malformed or out of range. |
| `forbidden` | The request isn't yours to make. |
| `no_person` | The people file has no such name. |
| `no_horse` | No such horse boards here. |
| `no_delegation` | There's no such delegation, or it's not your business. |
| `no_call` | There's no such call, or you aren't on it and may not join it now. |
| `no_authority` | No chain of delegations lets you decide that. |
| `stale` | That amount isn't the call's present estimate. |
| `dates` | The delegation would end before it starts, or before today. |
| `spent` | The delegation has already spent more than that limit. |
| `exists` | A horse with that name boards here already. |
| `full` | A quota is used up. NOTES.md lists them. |
| `unavailable` | The change couldn't be saved, or memory is full. |
| `uncertain` | The change may or may not have been saved. Look before you send it again, as you should if you get no reply. |

## Running it for a stable
Give each person a random token, such as the output of `od -An -N16 -tx1 /dev/urandom | tr -d ' '`. The relay reads the people file again whenever it changes. It speaks plain TCP, so put a TLS proxy or a VPN between it and any network that you don't trust. It saves its data in `data`, or in the folder that `--data` names.

Decisions are kept for good, in memory as well as on disk. `STET_MEMORY` sets the relay's limit, which is otherwise all that the machine or container has. Memory counts as full once data takes half of it. `CALL` and `SAY` then get `ERR unavailable`, and so does `DELEGATE` at 55%. The rest is left for signing in, ringing, playing talk back, deciding the open calls, `LIMIT` and `REVOKE`.
- `STET_MEMORY=48M` holds about 16,000 decisions of 1 KB. What's left is enough for 200 open calls, with a few dozen people connected and a few of them rung for each call.
- The full quotas need `STET_MEMORY=512M`. That's for 200 calls that each go through 200 connected deputies. Ringing them all was run in 192M. The rest is an estimate, for their all answering and hanging up too.
- If the data already takes over half of the limit, as an older build could leave it, raise the limit.

## How sure it is
**These rules are proved,** which means that the compiler has shown them to hold for every input.
- Only the owner, or someone whose every link from the owner allows that matter, day and amount, can decide a call. Circles of delegations add nothing.
- An approval is for the amount that was named. It's charged to the cent to each link of one chain, and to no other.
- Only the owner or a delegation's giver can change its limit, and that changes nothing else.
- The relay rings only people who can decide, in the order that NOTES.md gives, and breaks quiet hours only for an urgent call. Whenever it looks at a call, it rings someone if one is needed and anyone is due.
- Talk is addressed only to those on the call. A revoked deputy who had answered is taken off, unless another chain leads to them.
- Nobody takes a call over while its caller is on it. A dropped line doesn't end a kept call, and nobody can decide one from its deadline on.

Many finer rules are proved too. The proofs trust the libraries for storage and time zones, and don't promise that a request finishes. One that crashes saves and sends nothing.

**Every change is also checked before it's saved.** It's refused if it would overspend a limit, alter a past decision, save a decision without its chain and its charges, or lose a kept call. These checks don't look at a delegation's dates.

**These things are only tested,** on a simulated stable with crashes, races and a failing disk, against a simple model, or on the real program at its quotas.
- **Getting in:** reading a request, roles, the stable's time zone, and signing in, except that it always passes through the limit on guessing.
- **Going through:** that nothing refuses a request that the rules allow, that `TAKE` works and keeps to its quota, and that `UNBOARD` acts on the horse that was named.
- **A call's details:** that commands such as `ANSWER` and `TAKE` leave its owner, question and deadline alone.
- **What people see:** the wording, which refusal is given, that each notice is sent and reaches the right phone, and that a decision's words go with it.
- **Listings:** their order, what their lines say and who is sent them, including that a client learns nothing of another owner's horses or kept calls.
- **Time and lines:** that the relay looks at each call every second, and notices a hang-up, a dropped line or a withdrawn token. So it's also only tested that bad phones can't keep a ready person from their turns.
- **The disk:** that nobody is told of a change until it's saved, and that it then survives a crash, as kept calls do.
- **Full memory:** that people can still sign in, be rung and take authority back, and the sizes above.
