# Who Can Say Yes
A call relay for a boarding stable. A hand calls about a horse's expense, and the relay rings the people who may approve it, one at a time, and carries the conversation. Owners say who may decide for them, for which matters, up to what total and on which dates, and deputies may delegate further. If the estimate outgrows the people on the call, the relay rings someone with more authority.

## Running it
Build it with `stet build`. The people file has a name, a role and a secret token on each line, and is read again when it changes. Role 0 is a client (an owner or a deputy), 1 is a hand, who may also place calls, and 2 is a manager, who may also say who owns each horse.

    for person in "meg 2" "hal 1" "ann 0" "bo 0"; do
      echo "$person $(od -An -N16 -tx1 /dev/urandom | tr -d ' ')"
    done > people
    tmp/main --listen 127.0.0.1:7000 --people people --zone America/New_York

Data is saved in `data`, or in the folder that `--data` names. The relay speaks plain TCP, so put a TLS proxy or a VPN between it and any network that you don't trust.

Connect with any line client, such as `nc 127.0.0.1 7000`, and send `HELLO` and your token. Here all four have done that. `>` marks what each sends, and `<` what they receive:

    meg> BOARD star ann
    meg< OK
    ann> DELEGATE ann bo vet,farrier 300 2027-01-01 2099-12-31
    ann< OK 1
    ann> QUIET 00:00 00:00
    ann< OK
    hal> CALL star vet 120 routine lame on the left fore
    hal< * RINGING 1 bo
    hal< OK 1
    bo< * RING 1 hal star vet 120.00 routine lame on the left fore
    bo> ANSWER 1
    bo< * FOUND 1 bo
    bo< OK 120.00
    hal< * JOINED 1 bo
    hal< * FOUND 1 bo
    hal> ESTIMATE 1 450
    hal< * ESTIMATE 1 450.00
    hal< * WAITING 1 quiet
    hal< OK
    hal> URGENT 1
    hal< * URGENT 1
    hal< * RINGING 1 ann
    hal< OK
    ann< * RING 1 hal star vet 450.00 urgent lame on the left fore
    ann> ANSWER 1
    ann< * FOUND 1 ann
    ann< OK 450.00
    ann> APPROVE 1 450
    ann< * DECIDED 1 approved 450.00 ann
    ann< OK

## The protocol
A request is one line of UTF-8, of up to 1,024 bytes. Its reply ends with a line that starts with `OK` or `ERR`. Lines that start with `*` are notices, which can arrive at any time, and those that a request causes come before its reply. `BYE` and a reason ends the connection.

A name is up to 32 lower-case letters, digits and hyphens. An amount is like `80` or `80.25`, and a date is like `2027-01-31`. The matters are `vet`, `farrier`, `dental`, `feed`, `tack`, `transport` and `other`.

| Request | Who | What it does |
|-|-|-|
| `HELLO token` | anyone | Signs in, and replies `OK name role`. It has to come first. |
| `BOARD horse owner`, `UNBOARD horse` | a manager | Adds or removes a horse. |
| `HORSES` | anyone | Lists `HORSE horse owner`. A client sees only their own. |
| `DELEGATE owner deputy matters limit first last` | the owner or a deputy | Passes on the owner's authority, and replies `OK id`. `matters` is `all`, or a list with commas. Both dates are included. |
| `REVOKE owner id` | the owner, its giver or its deputy | Ends a delegation. |
| `DELEGATIONS owner` | anyone | Lists `DELEGATION id giver deputy matters limit first last spent`, for those that you could revoke. |
| `QUIET from until [zone]`, `QUIET off` | anyone | Sets your quiet hours, as in `QUIET 22:00 07:00 Asia/Tokyo`. Equal times mean all day. The default zone is the stable's. |
| `WHO horse matter amount` | staff or the owner | Lists `PERSON name ready\|quiet\|away` for all who could say yes, in ringing order. |
| `CALL horse matter estimate routine\|urgent reason…` | staff | Places a call, and replies `OK id`. |
| `ANSWER id` | whoever was rung | Joins the call, and replies `OK estimate`. |
| `SAY id words…` | anyone on the call | Speaks to the others. |
| `ESTIMATE id amount`, `URGENT id` | the caller | Revises the call. |
| `APPROVE id amount`, `DENY id amount` | anyone on the call with the authority | Decides and ends the call. The amount has to be the present estimate. |
| `HANGUP id` | anyone on the call, or being rung | Passes the call on. From the caller, it ends it. |
| `DECISIONS owner [before-id]` | anyone | Lists the newest 100 as `DECISION id time approved\|denied owner>deputy>… caller horse matter amount urgency reason…`. Staff and the owner see all, and a deputy sees those that went through them. |

| Notice | Meaning |
|-|-|
| `RING id caller horse matter estimate urgency reason…` | You're being rung, for 30 seconds. |
| `STOP id` | You no longer are. |
| `RINGING id name` | The relay is ringing this person. |
| `FOUND id name` | This person is on the call, and can decide it. |
| `WAITING id quiet\|nobody` | There's nobody to ring for now. With `quiet`, an urgent call would reach someone. |
| `JOINED id name`, `LEFT id name`, `SAID id name words…` | The conversation. |
| `ESTIMATE id amount`, `URGENT id` | The caller has revised the call. |
| `DECIDED id approved\|denied amount name` | The decision, which is already on disk. |
| `ENDED id hangup\|dropped\|unboarded` | The call is over, with no decision. |

src/refusal.stet explains each word that can follow `ERR`, except two. `unavailable` means that the change couldn't be saved. After `uncertain`, or no reply, it may have been, so look before you send it again. NOTES.md has the finer rules.

## How sure it is
**Proved,** for every set of delegations (src/delegations.stet and src/books.stet):
- A deputy's approval goes through exactly when a chain leads from the owner to them, and each link allows that matter, that day and that amount on top of what it has spent. The people who qualify for a call are exactly those with such a chain, and the owner.
- An approval charges its amount once to each link of one such chain, and to no other delegation. A refused one changes nothing.
- The chain that's used passes nobody twice, and going round a circle would qualify nobody more.

**Proved,** given who qualifies, in what order, and who is quiet (src/calls.stet and src/quiet.stet):
- A call that isn't urgent never rings someone who is quiet. A time of day counts as quiet exactly when it's within the person's hours.
- A new ring goes to the first person who can be rung and hasn't had their turn, and a call waits only if there's no such person.
- The search stops exactly while someone who answered qualifies for the present estimate.

**Checked on every change:** no delegation has spent more than its limit, a decision is saved only together with its charges, and a saved decision never changes.

**Only tested:** the rest, including the order of those who qualify, time zones, giving and revoking delegations, sign-in and roles, who hears what, and that each command hands the right facts to the proved rules. Random days at a stable are compared with a plain model (src/commands.tests). The whole server is run against races, crashes and a failing disk (src/main.tests), and with its quotas and its memory full (test/).
