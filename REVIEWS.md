# Reviews

## 2027-01-06, at 18a4c96
The built server was run on loopback sockets, on 4 cores. The timeout was the default 10 seconds, except in small cases.

### Bug: shards that send `SAME` hold up another's report until it's dropped
"A queue" here is 446 transactions, each waiting for the holder and for all ahead of it, which is 99,681 waits.

**Input.** Sixteen shards, each in its own client process, join one after another. Each reports a queue of its own, with no cycle. Then each sends `SAME` every 100 ms, or as soon as its last one is answered if that's later. East and west then join. East sends one `REPORT`, all at once, with `WAIT 1 a/1 b/1`, `WORK a/1 1`, `WORK b/1 5` and a queue for `b/1`'s row. West lists `WAIT 1 b/1 a/1`. Both go on calling, quote their tickets, and join and report again after `ERR session`.

**The right answer.** East gets `OK`, and is told `ABORT a/1 1 2` within seconds. The report is within the limits and the server has room, so NOTES.md's rule 7 applies. East was never silent. It's also just what happens if every shard sends its whole list each time, which is far more work than `SAME`.

**What it did.** East's report took 15 seconds to be answered, and each retry about 48. Each got `ERR session`, and the log said `shard east has stopped answering`. Nobody was named in 150 seconds. Meanwhile west's calls took under half a second, and none of the sixteen was dropped.

| Other shards | East's first report, if they send `SAME` | If they send `REPORT` |
|-|-|-|
| 0 | 0.2 s | 0.2 s |
| 4 | 4.8 s | 0.5 s |
| 8 | 9.8 s | 0.8 s |
| 10 | 8.0 s in one run, and dropped in another | 0.4 s |
| 16 | Dropped every time | 1.0 to 1.4 s, and `a/1` is named in 5 or 6 s |

README.md warns that calls wait while a search runs, but here the sixteen lists never change, and only the long report waits.

**It also gets a protected transaction ordered aborted.** Beside the same sixteen, north reports only `PROTECT a/1`, and then at once sends a report with that line and a queue. Eleven seconds later, west lists `WAIT 1 a/1 b/1`, and east lists `WAIT 1 b/1 a/1` and `WORK b/1 5`. The victim should be `b/1`, since all of north's lists protect `a/1`, and it is `b/1` if the sixteen send `REPORT`. With `SAME`, north was dropped in the middle of its call, and the victim was `a/1`.

### For the owner to decide
These follow from what README.md and NOTES.md say, but could hurt a user. Each was seen.
1. **Protection lapses between a `JOIN` and the next report, and after a restart.** North protects `a/1`, east protects `b/1`, and the two are deadlocked across east and west. North joins again, and 0.1 seconds later, before it has reported, west is told to abort `a/1`. After a restart, `a/1` is named in 0.3 seconds if east and west are back before north. West can't know that it should refuse.
2. **A deadlock that can't be broken costs its whole queue.** `a/1` and `b/1` are both protected and deadlocked, and `a/1` is last in a queue for `b/1`'s row. All 445 ahead of it are ordered aborted within 3 seconds. Each is on a cycle, but the deadlock stays and nobody gets the row.
3. **An old, cheap deadlock can be passed over for as long as dearer ones keep coming.** Protected `hub/1` is deadlocked with `old/1`, and with 150 new second attempts every 100 ms. After 30 seconds and 7,232 victims, `old/1` hadn't been named, and the backlog was growing. At 70 every 100 ms it was named at once. Rule 6 makes no exception for this.
4. **A hundred orders that aren't carried out hide all of a shard's later ones.** Its 101st deadlock had no order in any reply, and no line in the log, after three timeouts of 2 seconds.

### Tried, and found right
- `SAME` and report lines with odd spacing, CRLF, signs, leading zeros, the largest numbers, names like `END`, and no final newline. Old sessions after a restart, and sixty wrong tokens.
- The largest report as one cycle, by `REPORT` and by `SAME`. It fits in 2.2 GiB, though not in 2.2 × 10^9 bytes.
- Hundreds of `SAME`s sent without waiting. All got `OK` and another shard wasn't held up, though the first reply took up to 21 seconds.
- 50,000 all-protected cycles, each logged once, whose protections were then lifted and put back.
- 300 cycles of 100 with the longest names, logged whole to a file and to a pipe. 97,200 deadlocks in 40 seconds, with one log line each and steady memory.
