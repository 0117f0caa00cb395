# Reviews

## 2027-01-07, at dc49483 (after `LIMIT`)
One bug, which needs the relay's memory to be full. I saw no wrong charge, lost decision, leak of talk or panic.

### What I tried
All of it was on the built relay, over sockets.
- Odd amounts, dates, times, zones and speech, lines of 1,024 and 1,025 bytes, a notice in the middle of a request, and a `LIMIT` cut off before its line ended.
- 80 random runs of 700 steps against a model written for this review, with repeats, strangers, dropped and replaced lines, and kills. It checked who may do what, what's spent, that a `RING` is allowed, and who hears a call. Few of its `TAKE`s went through.
- A shutdown, a second relay on the same data, data files cut short, writes that fail, full memory, and a people file that's malformed, emptied or replaced.
- The 30-second ring, the 60-second wait and a deadline, by the real clock.
- 5,000 connections, and 200 calls for 200 owners with 200 delegations each. There a `LIMIT` took 40 ms, and 400 lines that dropped at once held up other commands for 7 seconds.

I didn't try midnight, a clock that's set back or a disk that's really full.

### Bugs
**1. With memory full, `LIMIT` is refused when it affects an open call.**

Input: start the relay with `STET_MEMORY=48M`. Meg is a manager and Hal is a hand, and Ann and Bo are connected.

    meg> BOARD star ann
    meg> BOARD own meg
    ann> DELEGATE ann bo vet 300 2027-01-01 2099-12-31
    ann> QUIET 00:00 00:00
    hal> CALL star vet 400 routine abscess

Meg then fills the memory as test/full_memory.py does. She places calls about `own` in lines of 1,024 bytes and approves each, until the first `ERR unavailable`, after about 25,000. Ann sends `LIMIT ann 1 400`.

Right answer: `OK`, and Bo is rung. NOTES.md says that `LIMIT` changes the total, "up or down, even … when the quotas or the relay's memory are full".

What it did: `ERR unavailable`, in 4 runs of 4, with "memory is full, so nothing was saved" in the log. Sent again each second, it went through after 1 to 5 seconds. Lowering a limit was refused too, with Bo on 20 calls or being rung for them, so he kept authority that Ann was trying to take away.

With memory full I also saw `ERR unavailable`, now and then, for:
- `REVOKE ann 1`, while Bo was being rung for 190 calls with reasons of 1 KB. test/full_memory.py says that an owner can still take back their authority.
- `SAY`, and a `HANGUP` of a ring. NOTES.md says that people can talk, come and go with a full disk, and names only one more thing that full memory refuses.

### For the owner to decide
I saw each of these. NOTES.md allows them all, but they could hurt someone.
1. **A hand with any delegation for the matter can turn down someone else's call.** Hal kept `CALL star vet 5000 urgent colic surgery`, and his line dropped. Ida, a hand with a limit of 10.00, sent `TAKE`, `ESTIMATE 2 0` and `DENY 2 0`. That stopped Ann's ring and ended the call. `DECISIONS` and `CALLS` show a denial of 0.00 with Ida as the caller, and nothing of Hal or the 5,000.00.
2. **A deputy who answers and then goes silent holds the call.** Ann passed on an urgent call, and Bo answered. Two minutes later nobody else had been rung, and Ann's `ANSWER` got `ERR no_call`. She has to take his authority away to get in, or the hand has to call again.
3. **Two bad phones can keep an urgent call from someone who is ready.** Ann, Bo and Cy hung up on a routine call, which then became urgent. Ann and Bo replaced their connections in turn, and the ring passed between them eight times. Cy was never rung. His `ANSWER` worked, but nothing had told him that the call was now urgent.
4. **`LIMIT ann 1 0` doesn't stop a deputy who has spent anything.** With 120.00 of 300.00 spent, it gets `ERR spent`, and Bo can still approve 180.00. This is NOTES.md's first open question.
5. **A giver can undo the owner's `LIMIT`, and she isn't told.** Ann lowered Cy's limit to the 120.00 that he had spent, and Bo raised it to 300.00. Cy could then approve 180.00. This is the second open question.
6. **One bad line in the people file keeps everyone's old access.** An edit took Bo out and added a line with no token. Bo stayed signed in, and only the log said why.
7. **A name that's used again inherits its delegations.** Bo was taken out of the people file, and a new `bo` with another token had his 300.00.

One more isn't in NOTES.md. **Someone who takes a call over isn't told who is on it.** Ann had answered, and Ida's `TAKE` got only `JOINED 1 ida` and `OK 200.00`, with no `FOUND`.

### What's called proved
In a scratch copy I made these slips together, and all 216 claims were still proved. README.md now names each gap. The committed code has none of the slips.
- `TAKE` changes the call's owner, estimate, urgency and deadline, and `ANSWER` makes it urgent and brings its deadline forward.
- `APPROVE` and `DENY` are refused above 500.00, whoever sends them.
- `CALLS` treats everyone as a manager.
- `HORSES` shows anyone the question of a kept call, from its saved copy.
