# Cross Shard Deadlock Finder

Transactions that span several database shards can wait on each other in a circle that no single shard sees. This TCP server finds those deadlocks, and says which transaction to abort.

Each shard regularly sends the server a list of who is waiting for whom. The server joins the lists and looks for cycles. Since the lists were taken at different times, a cycle may never have been real, so the server first asks the shards to confirm it. Then it names the cheapest transaction in the cycle as the victim, and explains why. The shards carry out the abort.

It's proved that nobody is aborted for a cycle that wasn't confirmed, and it's only tested that deadlocks do get broken. [The last section](#whats-proved-and-whats-tested) says just what you can rely on.

## Running it
Build the server, and start it with a name and a secret token for each shard.

```sh
stet build
TOKENS=east:east-0123456789abcdef,west:west-0123456789abcdef tmp/main --listen 127.0.0.1:7400 --timeout 1h
```

A shard that doesn't answer within the timeout is dropped. The default is 10 seconds, which suits real shards, and an hour leaves you time to type. Whatever the timeout, a connection is closed if one call takes over 30 seconds to arrive, or if it's silent for a minute.

Real tokens should be random. There's no TLS, so keep the server on a private network. Nothing is saved, and after a restart the shards just join again. The log goes to standard error.

## An example
Here you play two shards. `pay` waits for `ship` on east, and `ship` waits for `pay` on west. `audit` is only stuck behind them.

Leave the server running, and paste these into `bash` in another terminal. The lines that begin with `#>` show what you'll see. First, `call` connects over TCP, signs in as a shard, sends some lines and prints the reply.

```sh
call() {
  exec 3<>/dev/tcp/127.0.0.1/7400
  printf '%s\n' "HELLO $1-0123456789abcdef" "${@:2}" >&3
  read -r signed_in <&3
  sed -E '/^(OK|ERR)/q' <&3
  exec 3>&-
  sleep 0.5  # The server looks for cycles between calls.
}
```

Each shard joins, which gives it a session number, and then sends its first list. `pay/1` is the first attempt at `pay`.

```sh
east=$(call east JOIN | cut -d' ' -f2)
west=$(call west JOIN | cut -d' ' -f2)
east_list=('WAIT 1 pay/1 ship/1' 'WAIT 2 audit/1 pay/1' 'WORK pay/1 40' END)
west_list=('WAIT 1 ship/1 pay/1' 'WORK ship/1 9' END)
call east "REPORT $east 1" "${east_list[@]}"
#> OK
call west "REPORT $west 1" "${west_list[@]}"
#> OK
```

The server now sees a cycle. On its next call, each shard is given ticket 1 and asked to confirm its wait 1. It does that by quoting the ticket with a fresh list that still has the wait.

```sh
call east "REPORT $east 2" "${east_list[@]}"
#> CONFIRM 1 1
#> OK
call west "REPORT $west 2" "${west_list[@]}"
#> CONFIRM 1 1
#> OK
call east "REPORT $east 3 1" "${east_list[@]}"
#> OK
call west "REPORT $west 3 1" "${west_list[@]}"
#> OK
```

`ship` has done less work than `pay`, so it's the victim. The shard where it waits is told to abort it, and the same explanation goes in the server's log.

```sh
call west "REPORT $west 4 1" "${west_list[@]}"
#> ABORT ship/1 1 2
#> BECAUSE ship/1 work 9 aborts 0 cost 10 waits for pay/1 on west
#> BECAUSE pay/1 work 40 aborts 0 cost 41 waits for ship/1 on east
#> OK
```

Once west has aborted it, its list is empty, and the order is no longer repeated.

```sh
call west "REPORT $west 5 1" END
#> OK
```

## The protocol
Calls and replies are lines of words. A reply's last line begins with `OK` or `ERR`.

| A shard sends | To |
|-|-|
| `HELLO token` | Sign in, first thing on each connection. |
| `JOIN` | Start a session, which ends its last one and drops that one's waits and work. The shard's protections are kept until its next accepted report, or until it's dropped after the timeout. A session can go on over other connections. |
| `REPORT session number [ticket]`, more lines, `END` | Replace its whole list. Send one regularly, such as every 100 ms, even if it's empty. `number` counts up from 1 in the order that the lists were taken. `ticket` is the highest that this session had received **before it took the list**. |
| `SAME session number [ticket]` | Say that it has taken a fresh list, which is just like its previous one. There's no `END`. |
| `WAIT id waiter holder` | List a wait, up to 100,000 in a report. A wait keeps its id, and a new one gets an id above all those in the session's earlier lists, even between the same two transactions. |
| `WORK transaction amount` | Say how much a transaction has done on this shard, up to 10^12, and on up to 200,000 lines. The shards' amounts are added up, and a missing one is 0. |
| `PROTECT transaction` | Say that this attempt can't be aborted, on up to 200,000 lines, once each. It's protected while any shard's last accepted list says so, in whichever session, even a shard where it doesn't wait. |

A transaction is `name/attempt`, and is written the same on every shard. A name has up to 64 letters, digits and `-_.:`. The attempt counts from 1, up to a million, and goes up with each abort. Aborting a transaction costs `(work + 1) × attempt²`.

The longest queue for one row that fits in a report is 446 transactions, if each waits for the holder and for all ahead of it. That's 99,681 waits. The largest report, with the longest names and numbers, needs a server with about 2.2 GB of memory, or 1.4 GB without its protections. One with no room answers `busy` to a list that grows. That includes a report that refuses an order by adding a `PROTECT` line, and the order then stands.

| A report's reply may have | Which means |
|-|-|
| `CONFIRM ticket id…` | These waits are on a cycle. Take a fresh list, and report it with this ticket. The waits that it still has are confirmed. |
| `ABORT transaction id length` | Abort this attempt on all shards. `id` is its wait here, and `length` is the number of waits in its cycle. |
| `BECAUSE …` | One wait of that cycle, in order, starting with the victim's. It ends with `protected` if its waiter was when the victim was chosen. |

`CONFIRM` and `ABORT` are repeated while they apply, so a lost reply does no harm. An `ABORT` stops applying once its cycle comes apart or gets another victim, or its victim is protected. A refused call changes nothing.

| `ERR` | Why |
|-|-|
| `late` | A report or a `SAME` with this number or a higher one has been accepted. |
| `session` | The session has ended. Join again. |
| `ticket`, `reused` | The shard quoted a ticket that it wasn't sent, or gave a wait an old id. |
| `resend` | The server doesn't hold the list that a `SAME` refers to. Send a whole report. |
| `denied`, `malformed`, `too_large`, `busy` | A wrong token, a bad line, too many lines, or no room in the server. These close the connection. |

## A list that hasn't changed
A shard whose waits, amounts and protections are all just as in its previous list may send one line in place of a report. In the example, west's list is still empty, so its next call can be this:

```sh
call west "SAME $west 6 1"
#> OK
```

`number` and `ticket` are as in `REPORT`, and each list that's taken gets the next number, whichever way it's sent. The two calls can be mixed freely. The server takes `SAME` as a report of the list that it holds, so it confirms waits, keeps the shard from being dropped and gets the same reply, whose orders are logged and timed as usual. When memory is short, it counts as a list that hasn't grown. When the server is busy, the next call on its connection, and the shard's next `SAME` on any, wait for about as long as the whole report would have taken to read, so that other shards get their turns.

It's refused as `session`, `late` or `ticket` just as a report is. Otherwise it gets `ERR resend` unless the last call that the session had accepted, by `REPORT` or `SAME`, had **the number just before its own**. That happens straight after a `JOIN`, and after a call that was lost, refused or overtaken, since the server can't know what that one said. `ERR resend` leaves the connection open, and isn't logged.

## Transactions that can't be aborted
The victim is the cheapest unprotected transaction in its cycle, however dear, and its order stands even if a cheaper one then loses its protection. A cycle whose transactions are all protected gets no victim until one of them no longer is.

If a victim becomes protected, its order is withdrawn for good, starting with the reply to that very report. Its cycles are then confirmed afresh before they get another victim.

| If | That starts |
|-|-|
| No reply has had the order | At once. |
| A reply has had it | After the timeout, since the abort may be under way. |
| The session that was sent it protects the victim, then or later | At once. That session has refused the order, and **must never carry it out**. |

Once it's unprotected, the same attempt may get a new order.

## The log
| A line | Is written |
|-|-|
| `the victim is a/1: …` | Once for each order, when a reply first has it, with the reply's explanation. |
| `the order to abort a/1 is overdue on shard west` | Once, if an order still stands a whole timeout after that. It's still repeated, and its cycle gets no other victim, so the deadlock stays until someone acts. |
| `the order to abort a/1 is withdrawn, as shard north protects it` | Once, when protection withdraws an order that a reply has had. That order can't be overdue afterwards. |
| `a deadlock has no victim: …` | When a cycle whose transactions are all protected is confirmed, with its explanation, and not again while it stays so. Those that share transactions get one line, which serves only while the very cycle that it explains stays, all protected. After that, each group that's left gets a new line when it's next confirmed, unless another line still serves it. |
| `a report from shard east was refused as too_large`, `busy` or `malformed` | When a shard that has signed in gets that `ERR`, but at most once per timeout for each shard, whichever the reason. The bad line is never logged, since it could hold a token. |
| `shard east has stopped answering, so its waits are dropped` | When a shard is dropped after the timeout. That happens to one whose reports are all refused, too. |

## Limits
- A restart forgets protections until each shard reports again. It forgets withdrawn orders too, so across one a deadlock may lose two transactions.
- Unprotected transactions that are queued inside an all-protected deadlock are on cycles, so they're aborted though it stays.
- If dearer deadlocks join a tangle of cycles faster than victims can be named for them, a cheap one in that tangle waits until that eases.
- While a shard leaves 100 orders standing, it isn't sent later ones.

## What's proved, and what's tested
In short, the proofs are about when an abort may be ordered. That each deadlock does get broken, and how soon, is only tested.

### What you can rely on
These are proved for every sequence of calls in one run of the server.

- **Nobody is aborted for a cycle that wasn't confirmed.** Each shard in the cycle must first list its waits again, in the same session, quoting a ticket that it could only get after the cycle was found. No reply orders an abort for a cycle that the latest lists show to have come apart.
- **A late report never brings back a wait that has ended.** A report that's late, or from another session, is refused and changes no list. Any other that keeps to the rules on tickets and ids replaces its shard's list. A wait that has left the lists, by a report, a `JOIN` or a timeout, never comes back, and only listed waits are searched. In a new session, a shard's waits count as new ones.
- **A protected transaction is never ordered aborted,** not even by a repeat of an earlier order. What a shard protects changes only when its own report is accepted or it's dropped, and so never by a `JOIN`. It's dropped only a whole timeout after it was last heard from.
- **A cycle gets one victim at a time.** No reply orders an abort for a cycle in which another transaction has a standing order, or was named in a reply within the timeout. That timeout starts again when a protection withdraws a sent order, and is cut short only if the session that was sent the order refuses it.
- **An order's amounts are true.** Each transaction's work is the sum over all the latest lists when the victim was chosen, and it's called protected just if one of those lists said so. More work, or more earlier aborts, always makes a transaction dearer.
- **`SAME` never passes an old list off as a fresh one,** whatever calls are lost. It's taken exactly when its session and ticket are good and the server holds the list numbered just before it, and it then stands for a valid report of that list.
- **A shard can only speak for itself.** A connection joins, reports and sends `SAME` only as the shard whose token it gave.
- **A slow shard can't make work pile up.** Each of its waits is held for confirmation twice at most at any time.
- **Nobody is treated as a victim for no reason.** After each search, a transaction still counts as one only if there's an order to abort it, or a reply has had one.
- **A list that hasn't grown needs no more room.** A list that's no longer than the shard's last one passes the check on free memory. A longer one may be refused, even if it would confirm a cycle.

Two more are checked each time that a victim is named, and it's proved that no order can skip the check.

- **The victim is in the cycle itself,** and not merely stuck behind it.
- **The victim is the cheapest** of the transactions in its cycle that aren't protected.

### Where those promises stop
- The server has to trust its shards. A shard must take its list after it gets the ticket that it quotes, number its lists in order, and send `SAME` only when nothing has changed.
- A shard's "latest list" is the last one that the server accepted from it, and a `JOIN` leaves only its protections. After a timeout or a restart the shard has none until it reports again, so **its protections don't count in that time**. An overloaded server can time a shard out while its report is still arriving.
- A restart forgets all victims, and sessions from before it are told apart only by a random number.
- A reply that went out before a second victim was chosen can't be called back. Once its timeout has passed, a victim whose waits are still listed is taken not to have been aborted.
- The proofs begin once a call has been read, and end before its reply is written as text. They say nothing about how soon it's answered. Comparing tokens is left to Stet's library.

### What's only tested
- **Every deadlock with an unprotected transaction is broken,** within the limits above. A server that never named a victim would keep all the proved promises. On a good simulated network, no deadlock may outlast ten calls from each shard while new cycles keep coming. With short-lived waits passing through it, one may take 15 calls of the slowest shard, which is tried on 3,000 drawn mixes, each listed in three orders.
- **The parts work together.** They're run against a pretend database whose network loses, repeats and reorders messages, and whose shards restart, go quiet and protect transactions, both with `SAME` and without it. That test checks rules 1 to 6, 10 and 11 in NOTES.md.
- **The right victims are chosen** when cycles share transactions or costs are tied. The choice is compared with a plain model, which also checks the exact formula for costs.
- **A withdrawn order stays withdrawn** once the protection is gone. Its cycles are confirmed afresh, and a refusal starts that at once.
- **`SAME` does all that a report does.** It gets a deadlock confirmed and broken, keeps a shard from being dropped, and gets into a full server. The tests also cover handing on the report that it stands for, and which `ERR` a refused one gets.
- **`SAME` holds up other shards no more than whole reports would.** That's timed on the built server, over one connection and over a pool of them, with an allowance for noise. Sixteen shards that send it for the queue of 446 must get nobody dropped.
- **The log has the lines above, at the right times, and never a token.** Under random traffic, its victims are compared with the replies after every call. Each tangle of all-protected cycles has to have a line that's still true, and get no other meanwhile.
- **The protocol works as described.** That covers its text, which calls count as hearing from a shard, dropping a silent one, restarts, counting a list's lines and running short of memory. It also covers that no token is echoed, and that a quiet shard gets two tickets at most for each wait.
- **Reports up to the limits are handled.** A deadlock is broken with a queue of up to 446 behind it or in it, and the longest takes a second or two.

### How large it can go
With 100 shards and 100,000 waits, one long cycle or 50,000 short ones are reported and broken in a few seconds. A million waits were tried by hand, which took about 1 GB, and 16 seconds for one long cycle. Calls wait while a search runs, so raise `--timeout` at such sizes. Thousands of cycles that are tangled together take far longer: 100,000 random waits among 30,000 transactions needed 7,000 victims and nearly 6 minutes.

`SAME` saves sending and parsing a list, but the server still goes through it. For the queue of 446, a `SAME` took about 14 ms where a report took 50.

### Running the checks
`stet prove --thorough` proves the claims, and `stet test --thorough --scripts` runs the tests, including the example above. Most of the timings over pools of connections take too long for that, so they're in slow/same_pooled.py, which says how to run it.
