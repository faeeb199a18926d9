# Notes

## Open questions
There are none.

## Rules that must always hold
1. A transaction is aborted only when every wait in its cycle was confirmed after the cycle was found.
2. A transaction that's merely stuck behind a cycle is never a victim. One that's queued inside a deadlock is on a cycle, so it can be, even if that deadlock is all protected and stays.
3. A late report never revives a wait that has ended.
4. The victim was the cheapest unprotected transaction in its cycle when it was chosen, weighing work lost and earlier aborts.
5. Nobody is aborted for a cycle that another victim already breaks, unless the server has restarted in between.
6. Every real deadlock that has an unprotected transaction is broken, whatever short-lived waits pass through it, and even while other deadlocks keep coming or can't be broken, as long as its shards' reports are accepted and they carry out their orders. It waits while dearer deadlocks join its tangle faster than victims can be named for them, or while its victim's shard leaves 100 orders standing.
7. In a server with room, a report within the limits is never refused for its size, and no queue that fits keeps a deadlock from being broken.
8. The log names a victim exactly when a reply has first carried its order.
9. A slow shard's waits are each held for confirmation twice at most, however long the traffic goes on.
10. No reply, not even a repeat, orders an abort of a transaction that a shard's last accepted list protects, in whichever session, unless that shard has since been dropped or the server restarted.
11. Protection never costs a deadlock two aborts in one run of the server. Once an order has been sent, that cycle brings no other order until this one is refused, or a whole timeout has passed since it was withdrawn.
12. A shard whose list stays the same needs to send it only once, as long as its calls are accepted in order. Its deadlocks are confirmed and broken by `SAME` alone, with the same victims and explanations.
13. `SAME` never stands for any list but the one that the shard took just before it. If that one was lost, refused or overtaken, the shard has to resend, even if nothing has changed. Otherwise a wait that has ended could be confirmed, against rule 1.
14. A refused `SAME` changes nothing.
15. `SAME` holds up other shards no more than whole reports would. Where every shard would be kept if all sent whole reports, none is dropped because some send `SAME`.

## Other rules
- Cycles are looked for every 20 ms or so, in the background. So the report that completes or confirms a cycle never gets the news in its own reply.
- Cycles that share a transaction may be confirmed together, and one that shares a wait with a cycle that's being confirmed has to wait its turn. So a slow shard can hold up all of them until it answers or is dropped.
- A shard may be asked about the same wait again, with a higher ticket.
- A shard is dropped after the timeout if it's silent, or if it keeps calling without answering a `CONFIRM`. A `SAME` that gets `ERR resend` doesn't count as a call. A `JOIN` does, so a shard that keeps joining and never reports keeps its old protections.
- Earlier aborts are counted by the attempt number, so `pay/3` has had two, of any cause. An order to abort `pay/2` doesn't apply to `pay/3`.
- Among equal costs, the victim is the name that sorts last, and then the lower attempt.
- The protected are spared first, and then the dearest. Each cycle loses its cheapest unprotected one, even if that takes many to spare one: 2,000 that cost 1 each are aborted to spare one that costs 2.
- At most 64 victims are named at once among cycles that share transactions, and fewer if the cycles are very long. The rest are confirmed again first, so a huge tangle may be slow, and its cheapest cycles wait longest.
- An order to abort is withdrawn once any wait in its cycle has ended, or another transaction in that cycle becomes a victim. The later victim's order stands, so if the earlier one had already been sent, both may be aborted.
- If a victim is still deadlocked when its order is withdrawn, and no reply has had that order, the cycles that its tangle has then go first. Until replies have named their victims, or they end, nobody in them is named for a newer cycle.
- A victim's waits are ignored while its order stands, and for the timeout after that, while other shards hear of the abort. So if it never was aborted, its next deadlock may take that much longer to break. There's no such delay if its order was withdrawn before any reply had it, or was refused.
- An order is logged as withdrawn if it stood until the report that protects its victim, even if that report also ends one of its waits. One that was already withdrawn for another reason can still be refused, but that isn't logged.
- The shards of a cycle whose transactions are all protected are asked to confirm it over and over, for as long as it lasts.
- Such cycles that share transactions get one line in the log, even if they form or are confirmed at different times. Those that split off from the cycle that it explains get a new one. A cycle that loses a protection and gets it back is logged again, unless that was too quick for the search to see.
- A shard that goes silent after it's sent an order is dropped first, which withdraws the order. So the log says that it has stopped answering, and not that the order is overdue.
- A transaction that waits for itself is a cycle of one.
- A reply has at most 100 orders, and explains the first 100 waits of each cycle.
- When memory is short, a report that's longer than the shard's last one gets `ERR busy`. The server keeps 3 KB free for each line of all the lists, besides what the reports that are still arriving take. A report with too many lines is `too_large` even then.
