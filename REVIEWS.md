# Reviews

## 2027-01-06, at 18a4c96
The built server was run on loopback sockets, on 4 cores. The timeout was the default 10 seconds, except in small cases.

### Bug: shards that send `SAME` hold up another's report until it's dropped
"A queue" here is 446 transactions, each waiting for the holder and for all ahead of it, which is 99,681 waits.

**Input.** Sixteen shards, each in its own client process, join one after another. Each reports a queue of its own, with no cycle. Then each sends `SAME` every 100 ms, or as soon as its last one is answered if that's later. East and west then join. East sends one `REPORT`, all at once, with `WAIT 1 a/1 b/1`, `WORK a/1 1`, `WORK b/1 5` and a queue for `b/1`'s row. West lists `WAIT 1 b/1 a/1`. Both go on calling, quote their tickets, and join and report again after `ERR session`.

**The right answer.** East gets `OK`, and is told `ABORT a/1 1 2` within seconds. The report is within the limits and the server has room, so NOTES.md's rule 7 applies. East was never silent. It's also just what happens if every shard sends its whole list each time, which is far more work than `SAME`.

**What it did.** East's report took 15 seconds to be answered, and each retry about 48. Each got `ERR session`, and the log said `shard east has stopped answering`. Nobody was named in 150 seconds. Meanwhile west's calls took under half a second, and none of the sixteen was dropped.

| Other shards | East's first report, if they send `SAME` | If they send `REPORT` |
|-|-|-|
| 0 | 0.2 s | 0.2 s |
| 4 | 4.8 s | 0.5 s |
| 8 | 9.8 s | 0.8 s |
| 10 | 8.0 s in one run, and dropped in another | 0.4 s |
| 16 | Dropped every time | 1.0 to 1.4 s, and `a/1` is named in 5 or 6 s |

README.md warns that calls wait while a search runs, but here the sixteen lists never change, and only the long report waits.

**It also gets a protected transaction ordered aborted.** Beside the same sixteen, north reports only `PROTECT a/1`, and then at once sends a report with that line and a queue. Eleven seconds later, west lists `WAIT 1 a/1 b/1`, and east lists `WAIT 1 b/1 a/1` and `WORK b/1 5`. The victim should be `b/1`, since all of north's lists protect `a/1`, and it is `b/1` if the sixteen send `REPORT`. With `SAME`, north was dropped in the middle of its call, and the victim was `a/1`.

### For the owner to decide
These follow from what README.md and NOTES.md say, but could hurt a user. Each was seen.
1. **Protection lapses between a `JOIN` and the next report, and after a restart.** North protects `a/1`, east protects `b/1`, and the two are deadlocked across east and west. North joins again, and 0.1 seconds later, before it has reported, west is told to abort `a/1`. After a restart, `a/1` is named in 0.3 seconds if east and west are back before north. West can't know that it should refuse.
2. **A deadlock that can't be broken costs its whole queue.** `a/1` and `b/1` are both protected and deadlocked, and `a/1` is last in a queue for `b/1`'s row. All 445 ahead of it are ordered aborted within 3 seconds. Each is on a cycle, but the deadlock stays and nobody gets the row.
3. **An old, cheap deadlock can be passed over for as long as dearer ones keep coming.** Protected `hub/1` is deadlocked with `old/1`, and with 150 new second attempts every 100 ms. After 30 seconds and 7,232 victims, `old/1` hadn't been named, and the backlog was growing. At 70 every 100 ms it was named at once. Rule 6 makes no exception for this.
4. **A hundred orders that aren't carried out hide all of a shard's later ones.** Its 101st deadlock had no order in any reply, and no line in the log, after three timeouts of 2 seconds.

### Tried, and found right
- `SAME` and report lines with odd spacing, CRLF, signs, leading zeros, the largest numbers, names like `END`, and no final newline. Old sessions after a restart, and sixty wrong tokens.
- The largest report as one cycle, by `REPORT` and by `SAME`. It fits in 2.2 GiB, though not in 2.2 × 10^9 bytes.
- Hundreds of `SAME`s sent without waiting. All got `OK` and another shard wasn't held up, though the first reply took up to 21 seconds.
- 50,000 all-protected cycles, each logged once, whose protections were then lifted and put back.
- 300 cycles of 100 with the longest names, logged whole to a file and to a pipe. 97,200 deadlocks in 40 seconds, with one log line each and steady memory.

## 2027-01-06, a second review, at 302e5f3
This one looked at lists that change while a deadlock is being confirmed, and at connections, settings and stalls. The built server was run on loopback sockets, with the default timeout unless a case gives another. The code hasn't changed since the review above, whose findings weren't tried again.

### Bug: a lasting deadlock is never broken while short-lived ones keep passing through it
**Input.** Both shards report every 100 ms, list their waits oldest first, and quote each ticket. These lines never change, and make a deadlock of four:

    west: WAIT 1 a/1 b/1, WAIT 2 b/1 c/1
    east: WAIT 1 c/1 d/1, WAIT 2 d/1 a/1, WORK b/1 5, WORK c/1 5, WORK d/1 5

On west, a new reader `rN/1` comes every 50 ms. It shares the lock that `b/1` wants, waits for `a/1`, and gives up after a lock timeout of one second. For that second, west lists `b/1` waiting for `rN/1` and `rN/1` waiting for `a/1`, under new ids, and `WORK rN/1 5`. The readers are already coming and going at the first report, so there are about 20 at a time, and 44 waits in all.

**The right answer.** West is told to abort `a/1` within a second or so. It's the cheapest in every one of the cycles, nobody is protected, and the four waits are confirmed. NOTES.md's rule 6 says that a deadlock is broken "even while other deadlocks keep coming". With no readers, or with readers that never give up, `a/1` is named in under 0.4 seconds.

**What it did.** No reply had any order for the whole five minutes that readers came, in five runs out of five. Every report got `OK`, east confirmed the same two waits about 990 times, and nothing was logged. All 6,000 readers timed out. `a/1` was named only when the last had left. This differs from item 3 above, since there's no backlog, and nobody at all is named.

| Readers come, for 300 s | `a/1` is named after (three runs or more of each) |
|-|-|
| Every 200 ms | 0.4 to 0.7 s |
| Every 100 ms | 3 to 21 s |
| Every 50 ms | 301 s |
| At random, 20 a second | 1 to 3 s |
| At random, 50 a second | 26 to 147 s |
| At random, 100 a second | 301 s |

- It also happens with a lasting cycle of three, without `d/1`, if west lists `b/1`'s wait for `c/1` after the readers' waits.
- It also happens with the readers' waits and `b/1`'s on east, if west calls once a second. Two readers a second, who give up after five, were then enough: nobody was named until they stopped, two minutes later.
- It didn't happen when west listed its waits newest first, or shuffled them. The protocol asks for no order.

### For the owner to decide
These follow from what README.md and NOTES.md say, but could hurt a user. Each was seen.

5. **Across a restart, protection can cost a deadlock two aborts.** West is told to abort `a/1`, north then protects it, and the server restarts while the waits are still listed. East is told to abort `b/1` 0.6 seconds after the withdrawal, though west never refused. README.md says that a restart forgets victims, but rule 11 makes no exception.
6. **The log's only line on an unbreakable deadlock may name nobody who's still in it.** `a/1` and `b/1` wait for each other, as do `b/1` and `c/1`, and `c/1` and `d/1`. All are protected, and the log explains the first pair. Then `a/1` and `b/1` end. Thirty seconds later `c/1` and `d/1` were still deadlocked, and the log had never named either. Whoever is on call would think that it was over.
7. **A shard whose reports are `malformed` is logged only as having stopped answering.** With `--timeout 2s`, east reported every 100 ms with one name that isn't allowed, `job@7/1`. It was dropped, and the log gave no other reason. The same misleading line was mended for `too_large` and `busy`.

### Tried, and found right
- A call begun after 55 idle seconds and ended 20 seconds later, with `--timeout 10m`. Calls split in mid-word for 70 seconds, and a connection half closed after its call.
- Reports of up to 2,000,000 waits, sent without reading. Each still got its `ERR too_large`.
- Four shards sending the largest report at once, three times each. Each took about 2 seconds.
- A cycle through 1,000 shards, with 998 protected, and the other two costing about 10^27 and differing by one unit of work.
- A small deadlock beside 800 connections that never sign in (named in 0.3 seconds), and beside four all-protected deadlocked queues of 446 (2.3 seconds).
- The server frozen for 3 seconds with `--timeout 2s` and calls waiting. Nobody was dropped.
- A `JOIN` straight after an order. The same victim was named again after the timeout, as NOTES.md says.
- Empty, repeated and oddly written `TOKENS`, and zero, negative and huge timeouts.

Two things are the library's way of logging, and so aren't counted as bugs. With its log on a pipe that nobody read, the server kept answering, but only 4,501 of some 90,000 victims' lines came through. Under load, the log also gets warnings about copying drafts and holding a core.
