# Reviews

## 2027-01-07, at dc49483 (after `LIMIT`)
One bug, which needs the relay's memory to be full. I saw no wrong charge, lost decision, leak of talk or panic.

### What I tried
All of it was on the built relay, over sockets.
- Odd amounts, dates, times, zones and speech, lines of 1,024 and 1,025 bytes, a notice in the middle of a request, and a `LIMIT` cut off before its line ended.
- 80 random runs of 700 steps against a model written for this review, with repeats, strangers, dropped and replaced lines, and kills. It checked who may do what, what's spent, that a `RING` is allowed, and who hears a call. Few of its `TAKE`s went through.
- A shutdown, a second relay on the same data, data files cut short, writes that fail, full memory, and a people file that's malformed, emptied or replaced.
- The 30-second ring, the 60-second wait and a deadline, by the real clock.
- 5,000 connections, and 200 calls for 200 owners with 200 delegations each. There a `LIMIT` took 40 ms, and 400 lines that dropped at once held up other commands for 7 seconds.

I didn't try midnight, a clock that's set back or a disk that's really full.

### Bugs
**1. With memory full, `LIMIT` is refused when it affects an open call.**

Input: start the relay with `STET_MEMORY=48M`. Meg is a manager and Hal is a hand, and Ann and Bo are connected.

    meg> BOARD star ann
    meg> BOARD own meg
    ann> DELEGATE ann bo vet 300 2027-01-01 2099-12-31
    ann> QUIET 00:00 00:00
    hal> CALL star vet 400 routine abscess

Meg then fills the memory as test/full_memory.py does. She places calls about `own` in lines of 1,024 bytes and approves each, until the first `ERR unavailable`, after about 25,000. Ann sends `LIMIT ann 1 400`.

Right answer: `OK`, and Bo is rung. NOTES.md says that `LIMIT` changes the total, "up or down, even … when the quotas or the relay's memory are full".

What it did: `ERR unavailable`, in 4 runs of 4, with "memory is full, so nothing was saved" in the log. Sent again each second, it went through after 1 to 5 seconds. Lowering a limit was refused too, with Bo on 20 calls or being rung for them, so he kept authority that Ann was trying to take away.

With memory full I also saw `ERR unavailable`, now and then, for:
- `REVOKE ann 1`, while Bo was being rung for 190 calls with reasons of 1 KB. test/full_memory.py says that an owner can still take back their authority.
- `SAY`, and a `HANGUP` of a ring. NOTES.md says that people can talk, come and go with a full disk, and names only one more thing that full memory refuses.

### For the owner to decide
I saw each of these. NOTES.md allows them all, but they could hurt someone.
1. **A hand with any delegation for the matter can turn down someone else's call.** Hal kept `CALL star vet 5000 urgent colic surgery`, and his line dropped. Ida, a hand with a limit of 10.00, sent `TAKE`, `ESTIMATE 2 0` and `DENY 2 0`. That stopped Ann's ring and ended the call. `DECISIONS` and `CALLS` show a denial of 0.00 with Ida as the caller, and nothing of Hal or the 5,000.00.
2. **A deputy who answers and then goes silent holds the call.** Ann passed on an urgent call, and Bo answered. Two minutes later nobody else had been rung, and Ann's `ANSWER` got `ERR no_call`. She has to take his authority away to get in, or the hand has to call again.
3. **Two bad phones can keep an urgent call from someone who is ready.** Ann, Bo and Cy hung up on a routine call, which then became urgent. Ann and Bo replaced their connections in turn, and the ring passed between them eight times. Cy was never rung. His `ANSWER` worked, but nothing had told him that the call was now urgent.
4. **`LIMIT ann 1 0` doesn't stop a deputy who has spent anything.** With 120.00 of 300.00 spent, it gets `ERR spent`, and Bo can still approve 180.00. This is NOTES.md's first open question.
5. **A giver can undo the owner's `LIMIT`, and she isn't told.** Ann lowered Cy's limit to the 120.00 that he had spent, and Bo raised it to 300.00. Cy could then approve 180.00. This is the second open question.
6. **One bad line in the people file keeps everyone's old access.** An edit took Bo out and added a line with no token. Bo stayed signed in, and only the log said why.
7. **A name that's used again inherits its delegations.** Bo was taken out of the people file, and a new `bo` with another token had his 300.00.

One more isn't in NOTES.md. **Someone who takes a call over isn't told who is on it.** Ann had answered, and Ida's `TAKE` got only `JOINED 1 ida` and `OK 200.00`, with no `FOUND`.

### What's called proved
In a scratch copy I made these slips together, and all 216 claims were still proved. README.md now names each gap. The committed code has none of the slips.
- `TAKE` changes the call's owner, estimate, urgency and deadline, and `ANSWER` makes it urgent and brings its deadline forward.
- `APPROVE` and `DENY` are refused above 500.00, whoever sends them.
- `CALLS` treats everyone as a manager.
- `HORSES` shows anyone the question of a kept call, from its saved copy.

## 2027-01-07, at 66d103d (a second look at the same code)
Two more bugs. Like the one above, which is still open, both need the relay's memory to be full. I saw no wrong charge, lost decision, lost kept call or panic.

### What I tried
On the built relay, over sockets:
- Twelve clients at once for 70 seconds, two pairs of them under one name, through 22 kills and shutdowns. They made 5,056 decisions and kept 6,666 calls. Every `DECIDED` and `KEPT` was on record, and each link of a chain of six had spent just what its approvals add up to.
- Data saved by the builds of 339f156 and 375efc5, and a handover by `STET_TAKE_OVER` while calls were being decided and kept.
- Signing in, ringing and restarting with memory full, and restarting with 400,000 decisions.
- A reader who is slow or has stopped, and 500 requests sent at once on a half-closed connection.
- Ids of 64 bits and more, owners whose names begin alike, odd tokens, and a people file with CRLF, a byte order mark, a hashed or repeated token, or a bad name or role.

On the real `main`, with a simulated clock and disk:
- Midnight during a call, one delegation taking over from another then, both changes of daylight saving time, and a clock that's set back.
- A full disk, a restart on one, and carrying on without a restart after `ERR uncertain` for `KEEP`, `APPROVE`, `ESTIMATE`, `HANGUP` and `REVOKE`.

Nobody has yet tried a disk that's really full. I didn't check what README.md calls proved.

### Bugs
Both start the relay with `STET_MEMORY=48M`. Meg has sent `BOARD star ann` and `BOARD own meg`, and "fills the memory" as in the review above.

**1. With memory full and many calls ringing, the calls stop moving and nobody can sign in.**

Input: Ann has sent `DELEGATE ann bo vet 300 2027-01-01 2099-12-31`, and she and Bo are away. Cy, who owns another horse, is connected and has given one delegation. Ten hands send `CALL star vet 5 urgent colic`, 190 times in all. Ann signs in and is rung for all of them, and then Bo signs in. Neither answers. Meg fills the memory, which takes 10 to 20 seconds. Ida, a hand with no part in any call, then signs in and out once a second.

Right answer: each ring ends after 30 seconds and the next person is rung (rule 5), Ida gets `OK ida hand`, and Cy's `REVOKE cy 1` gets `OK`. NOTES.md has calls stand still only while the disk is failing, and test/full_memory.py says that an owner can still sign in and take back their authority. With only 10,000 decisions in memory, all of that went right.

What it did: in 3 runs of 4, a ring stood still for a minute or more. In the worst, Ann's second ring began at 122 seconds and hadn't ended when I stopped at 300, so Bo wasn't rung. From 151 seconds on, every `HELLO` of Ida's got `BYE unavailable`, and at the end Cy's `REVOKE cy 1` got `ERR unavailable`. The log had "can't bring the calls up to date" 150 times. A restart cleared it. With 20, 60 or 100 calls, I saw no stall of more than about 2 seconds.

**2. With memory full, someone who has many calls or much talk waiting can't sign in.**

Input for an owner: while Ann is away, three hands each send `CALL star vet 5 urgent colic` 20 times. Meg fills the memory. Ann then connects and sends `HELLO` every 3 seconds.

Input for a hand: Hal places 10 calls, keeps each for 600 minutes, sends 50 `SAY` lines of 1,024 bytes on each, and drops his line. Meg fills the memory. Hal then connects and sends `HELLO` every 5 seconds.

Right answer: Ann gets `OK ann client` and her rings, by rule 5 and test/full_memory.py. Hal gets `OK hal hand`, and is back on his calls, as README.md says of `KEEP`. He was, before the memory was full.

What it did: Ann got `BYE unavailable` in 17 tries of 20, including the last 16, so she could neither answer nor revoke. Hal was turned away in all 24 tries, over two minutes. Unlike in bug 1, Ida could still sign in.
- With 190 calls in lines of 1,024 bytes for Ann, or 20 such kept calls for Hal, every try was closed with no reply, not even a `BYE`. Hal's 20 calls also shut him out at `STET_MEMORY=128M`.
- With 20 short calls Ann was refused once in 20 tries, and with 5 never.

### For the owner to decide
I saw each of these. NOTES.md allows the first five, but they could hurt someone.
1. **One bad phone can keep the owner from ever being rung again.** Ann missed her ring for an urgent call. Bo never answered, and his phone connected again every minute. Each time he was rung, which started the 60-second wait again. In five minutes he was rung five times and Ann once, though `WHO` showed her as ready, and another `URGENT` didn't help. For a routine call, connecting every 20 minutes did the same for four simulated hours.
2. **A condition that comes with a yes is lost if the hand is away.** Hal kept a call and his line dropped. Ann sent `SAY 1 yes but no penicillin, he is allergic`, and approved it. Hal signed in and got no notice. `CALLS` and `DECISIONS` showed a plain approval, and nobody ever heard her words.
3. **A deputy who can't decide a call can end it by talking.** The estimate had risen to 5,000.00, past Bo's limit, and Ann was being rung. Bo sent 3 MB of `SAY` in 4 seconds, while Hal read about 120 KB a second. Hal got `BYE too_slow`, his urgent call ended as `dropped`, and Ann got `STOP`. You have already settled that talk needs no speed limit.
4. **A long board costs a hand their calls.** At `STET_MEMORY=48M`, with 9,000 ended calls of 1 KB on the board, Hal's `CALLS` closed his line with no `BYE`. That ended the urgent call that he was on with Ann.
5. **With a full disk, an owner is rung for a kept call that she can't answer.** Ann's `ANSWER` got `ERR unavailable`, so she couldn't even talk. NOTES.md doesn't say that a new urgent `CALL` is refused too, or that once a write has failed, the relay won't start again until there's room. This was on the simulated disk, and nothing was lost.

NOTES.md can be read to rule out the next two, though you could fairly want them.

6. **Setting the clock back over midnight revives an expired delegation.** Bo's ended, he was taken off the call, and `DELEGATIONS` listed nothing. With the clock a minute back, it was listed again, along with the one that he had given Cy, and he approved 100.00. NOTES.md says that a delegation "ends for good when it expires".
7. **Some typos in the people file take effect.** With `Hal 1` or `hal 11` for `hal 1`, Hal got `BYE unauthorized` within 3 seconds, and his urgent call ended as `dropped`. With `hal hand`, the last good file stayed in force, as NOTES.md says of "a malformed line".

One more isn't in NOTES.md or README.md. **Words with an invisible direction mark are refused.** An urgent `CALL` got a bare `ERR usage` for Hebrew with U+200F, and for a phone number between U+202A and U+202C, as a pasted one can be. The hand can't see what's wrong with the line.
