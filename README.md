# Cross Shard Deadlock Finder

Transactions that span database shards can wait on each other in a circle that no single shard sees. This TCP server joins the shards' waiting lists, finds the cycles, has the shards confirm them, and then names a cheap victim and explains why.

    stet build
    TOKENS=east:east-0123456789abcdef,west:west-0123456789abcdef tmp/main --listen 127.0.0.1:7400

`TOKENS` gives each shard's name and secret, which should be random. There's no TLS, so keep it on a private network. Nothing is saved, and after a restart the shards just join again. A shard that doesn't answer for 10 seconds is dropped, so to type by hand, add `--timeout 10m`. Even then, a connection is closed if one call takes over 30 seconds to arrive, or if it's silent for a minute.

## An example
`pay` waits for `ship` on one shard, and `ship` for `pay` on another. `audit` is only stuck behind them. Lines with `>` are sent on the named connection. Use the sessions that your own `JOIN`s return.

    east> HELLO east-0123456789abcdef
          OK east
    east> JOIN
          OK 4711
    east> REPORT 4711 1
    east> WAIT 1 pay/1 ship/1
    east> WAIT 2 audit/1 pay/1
    east> END
          OK
    west> HELLO west-0123456789abcdef
          OK west
    west> JOIN
          OK 815
    west> REPORT 815 1
    west> WAIT 1 ship/1 pay/1
    west> END
          OK

The server now sees a cycle. Each shard gets a ticket on its next call, and quotes it with a fresh list.

    west> REPORT 815 2
    west> WAIT 1 ship/1 pay/1
    west> END
          CONFIRM 1 1
          OK
    west> REPORT 815 3 1
    west> WAIT 1 ship/1 pay/1
    west> WORK ship/1 9
    west> END
          OK
    east> REPORT 4711 2
    east> WAIT 1 pay/1 ship/1
    east> WAIT 2 audit/1 pay/1
    east> END
          CONFIRM 1 1
          OK
    east> REPORT 4711 3 1
    east> WAIT 1 pay/1 ship/1
    east> WAIT 2 audit/1 pay/1
    east> WORK pay/1 40
    east> END
          OK

The shard where the victim waits is told to abort it. The same explanation goes in the server's log, when a reply first has the order.

    west> REPORT 815 4 1
    west> WAIT 1 ship/1 pay/1
    west> WORK ship/1 9
    west> END
          ABORT ship/1 1 2
          BECAUSE ship/1 work 9 aborts 0 cost 10 waits for pay/1 on west
          BECAUSE pay/1 work 40 aborts 0 cost 41 waits for ship/1 on east
          OK

## The protocol
Calls and replies are lines of words. A reply's last line begins with `OK` or `ERR`.

| A shard sends | To |
|-|-|
| `HELLO token` | Sign in, first thing on each connection. |
| `JOIN` | Start a session, which ends its last one and drops that one's waits and work. The shard's protections are kept until its next accepted report, or until it's dropped after the timeout. A session can go on over other connections. |
| `REPORT session number [ticket]`, more lines, `END` | Replace its whole list. Send one regularly, such as every 100 ms, even if it's empty. `number` counts up from 1 in the order that the lists were taken. `ticket` is the highest that this session had received **before it took the list**. |
| `SAME session number [ticket]` | Say that it has taken a fresh list, which is just like its previous one. There's no `END`. |
| `WAIT id waiter holder` | List a wait, up to 100,000 in a report. A wait keeps its id, and a new one gets an id above all those in the session's earlier lists, even between the same two transactions. |
| `WORK transaction amount` | Say how much a transaction has done on this shard, up to 10^12, and on up to 200,000 lines. The shards' amounts are added up, and a missing one is 0. |
| `PROTECT transaction` | Say that this attempt can't be aborted, on up to 200,000 lines, once each. It's protected while any shard's last accepted list says so, in whichever session, even a shard where it doesn't wait. |

A transaction is `name/attempt`, and is written the same on every shard. A name has up to 64 letters, digits and `-_.:`. The attempt counts from 1, up to a million, and goes up with each abort. Aborting a transaction costs `(work + 1) × attempt²`.

The longest queue for one row that fits in a report is 446 transactions, if each waits for the holder and for all ahead of it. That's 99,681 waits. The largest report, with the longest names and numbers, needs a server with about 2.2 GB of memory, or 1.4 GB without its protections. One with no room answers `busy` to a list that grows. That includes a report that refuses an order by adding a `PROTECT` line, and the order then stands.

| A report's reply may have | Which means |
|-|-|
| `CONFIRM ticket id…` | These waits are on a cycle. Take a fresh list, and report it with this ticket. The waits that it still has are confirmed. |
| `ABORT transaction id length` | Abort this attempt on all shards. `id` is its wait here, and `length` is the number of waits in its cycle. |
| `BECAUSE …` | One wait of that cycle, in order, starting with the victim's. It ends with `protected` if its waiter was when the victim was chosen. |

`CONFIRM` and `ABORT` are repeated while they apply, so a lost reply does no harm. An `ABORT` stops applying once its cycle comes apart or gets another victim, or its victim is protected. A refused call changes nothing.

| `ERR` | Why |
|-|-|
| `late` | A report or a `SAME` with this number or a higher one has been accepted. |
| `session` | The session has ended. Join again. |
| `ticket`, `reused` | The shard quoted a ticket that it wasn't sent, or gave a wait an old id. |
| `resend` | The server doesn't hold the list that a `SAME` refers to. Send a whole report. |
| `denied`, `malformed`, `too_large`, `busy` | A wrong token, a bad line, too many lines, or no room in the server. These close the connection. |

## A list that hasn't changed
A shard whose waits, amounts and protections are all just as in its previous list may send one line in place of a report. In the example, west's last call could have been:

    west> SAME 815 4 1

`number` and `ticket` are as in `REPORT`, and each list that's taken gets the next number, whichever way it's sent. The two calls can be mixed freely. The server takes `SAME` as a report of the list that it holds, so it confirms waits, keeps the shard from being dropped and gets the same reply, whose orders are logged and timed as usual. When memory is short, it counts as a list that hasn't grown. When the server is busy, the next call on its connection, and the shard's next `SAME` on any, wait for about as long as the whole report would have taken to read, so that other shards get their turns.

It's refused as `session`, `late` or `ticket` just as a report is. Otherwise it gets `ERR resend` unless the last call that the session had accepted, by `REPORT` or `SAME`, had **the number just before its own**. That happens straight after a `JOIN`, and after a call that was lost, refused or overtaken, since the server can't know what that one said. `ERR resend` leaves the connection open, and isn't logged.

## Transactions that can't be aborted
The victim is the cheapest unprotected transaction in its cycle, however dear, and its order stands even if a cheaper one then loses its protection. A cycle whose transactions are all protected gets no victim until one of them no longer is.

If a victim becomes protected, its order is withdrawn for good, starting with the reply to that very report. Its cycles are then confirmed afresh before they get another victim.

| If | That starts |
|-|-|
| No reply has had the order | At once. |
| A reply has had it | After the timeout, since the abort may be under way. |
| The session that was sent it protects the victim, then or later | At once. That session has refused the order, and **must never carry it out**. |

Once it's unprotected, the same attempt may get a new order.

## The log
| A line | Is written |
|-|-|
| `the victim is a/1: …` | Once for each order, when a reply first has it, with the reply's explanation. |
| `the order to abort a/1 is overdue on shard west` | Once, if an order still stands a whole timeout after that. It's still repeated, and its cycle gets no other victim, so the deadlock stays until someone acts. |
| `the order to abort a/1 is withdrawn, as shard north protects it` | Once, when protection withdraws an order that a reply has had. That order can't be overdue afterwards. |
| `a deadlock has no victim: …` | When a cycle whose transactions are all protected is confirmed, with its explanation, and not again while it stays so. Those that share transactions get one line, which serves only while the very cycle that it explains stays, all protected. After that, each group that's left gets a new line when it's next confirmed, unless another line still serves it. |
| `a report from shard east was refused as too_large`, `busy` or `malformed` | When a shard that has signed in gets that `ERR`, but at most once per timeout for each shard, whichever the reason. The bad line is never logged, since it could hold a token. |
| `shard east has stopped answering, so its waits are dropped` | When a shard is dropped after the timeout. That happens to one whose reports are all refused, too. |

## Limits
- A restart forgets protections until each shard reports again. It forgets withdrawn orders too, so across one a deadlock may lose two transactions.
- Unprotected transactions that are queued inside an all-protected deadlock are on cycles, so they're aborted though it stays.
- If dearer deadlocks join one tangle faster than victims can be named for them, a cheap one waits until that eases.
- While a shard leaves 100 orders standing, it isn't sent later ones.

## What's proved, and what's tested
The proofs are about the finder, which is the part of the server that takes reports and makes replies. Two gaps apply to them all:
- Reading and writing the text is only tested, and nothing is proved about how soon a call is answered.
- A shard's "latest list" is the last one that the server accepted from it, of which a `JOIN` leaves only the protections. After a timeout or a restart it has none until it reports again, so **its protections don't count in that time**. An overloaded server can time a shard out while its report is still arriving.

**Proved**
- **Confirmed after it was found.** When a cycle is found, all its waits are listed, and each is given a ticket that its shard hasn't been sent yet. An abort is ordered only once each shard has quoted that ticket or a later one, in the same session. A shard can't quote a ticket above the highest that it was sent. The server has to trust a shard to take its list after it gets the ticket.
- No reply orders an abort for a cycle that the latest lists show to have come apart.
- **Never the protected.** No reply, not even a repeat, orders an abort of a transaction that any shard's latest list protects. What a shard protects changes only when its own report is accepted, or when it's dropped, and so never by a `JOIN`. It's dropped only a whole timeout after it was last heard from. Which calls count as hearing from it is only tested.
- **No revival.** A report that's late, or from another session, is refused and changes no shard's list. Any other that keeps to the rules on tickets and ids replaces its shard's waits, work and protections. A wait that has left the lists, by a report, a `JOIN` or a timeout, never comes back, and only listed waits are searched. In a new session a shard's waits count as new ones. This covers one run of the server, and sessions from before a restart are told apart only by a random number.
- **The same list.** A `SAME` is taken exactly when its session and ticket are good and the server holds the list numbered just before it. It becomes a valid report of that list's waits, work and protections, so all that's proved of reports holds for it. If a shard numbers its lists in order and only sends `SAME` when nothing has changed, an older list is never taken for its fresh one, whatever calls are lost. Handing that report on to the finder, and which `ERR` a refusal gets, are only tested.
- **One victim for a cycle.** No reply, not even a repeat, orders an abort for a cycle in which another transaction has a standing order, or was named in a reply within the timeout. When protection withdraws an order that was sent, the timeout starts again. It's cut short only if the session that was sent the order protects the victim. After that time, a victim whose waits are still listed is taken not to have been aborted. A reply that went out before the second victim was chosen can't be called back, and a restart forgets all victims.
- **No pile-up.** However slow a shard is, each of its waits is in at most two of the groups of cycles that are awaiting confirmation. That a quiet shard then gets two tickets at most for each wait is only tested.
- After each round of searching, nobody is still treated as a victim unless there's an order to abort it, or a reply has had one.
- **The amounts.** An order weighs each transaction by the sum of its work in all shards' latest lists, as they were when the victim was chosen, and calls it protected just if one of those lists did. More work, or more earlier aborts, always makes a transaction dearer. The exact formula is only tested.
- A list that's no longer than the shard's last one passes the check on free memory. Counting the lines is only tested. A full server refuses a longer list, even one that would confirm a cycle.
- A connection joins, reports and sends `SAME` only as the shard whose token it gave. Comparing the token is left to Stet's library.

**Checked each time that a victim is named,** by a check that's proved to hold of every order
- The victim is in the cycle itself, and not behind it.
- The victim is unprotected, and nobody unprotected in that cycle is cheaper.

**Only tested**
- That every deadlock with an unprotected transaction is found and broken, within the limits above. A finder that never named a victim would keep all the rules above.
- Which victims are chosen when cycles share transactions, and how ties go. That's compared with a plain model.
- The whole finder, against a pretend database whose network loses, repeats and reorders messages, and whose shards restart, go quiet and protect transactions, both with `SAME` and without it. That test checks rules 1 to 6, 10 and 11 in NOTES.md. On a good network, it also checks that no deadlock outlasts ten calls from each shard while new cycles keep coming.
- That a lasting deadlock is broken while short-lived ones pass through it. With 3,000 drawn mixes of them, each listed in three orders, it has to take at most 15 calls of the slowest shard.
- That `SAME` alone gets a deadlock confirmed and broken, keeps a shard from being dropped, and gets into a full server. It saves sending and parsing the list, but the server still goes through it: for the queue of 446, a `SAME` took about 14 ms where a report took 50.
- That `SAME` holds up other shards no more than whole reports would. That's timed on the built server, over one connection and over a pool of them, with an allowance for noise, and sixteen shards that send it for the queue of 446 must get nobody dropped. Most of the pooled runs are in slow/same_pooled.py, which the gate doesn't run.
- That an order stays withdrawn once the protection is gone, that its cycles are confirmed afresh, and that a refusal starts that at once.
- The protocol's text, dropping a silent shard, restarts, running short of memory, and that no token is echoed or logged.
- What's logged, and when. Under random traffic, the log's victims are compared with the replies after every call, and each group of all-protected cycles has to have a line that's still true, and get no other meanwhile.
- The limits on a report, and that a deadlock is broken with a queue of up to 446 behind it or in it. The longest takes a second or two.
- Size. With 100 shards and 100,000 waits, one long cycle or 50,000 short ones are reported and broken in a few seconds. A million waits were tried by hand: that took about 1 GB, and 16 seconds for one long cycle. Calls wait while a search runs, so raise `--timeout` at such sizes. Thousands of cycles that are tangled together take far longer: 100,000 random waits among 30,000 transactions needed 7,000 victims and nearly 6 minutes.
