# Notes

## Open questions
There are none.

## Rules that must always hold
1. A transaction is aborted only when every wait in its cycle was confirmed after the cycle was found.
2. A transaction that's merely stuck behind a cycle is never a victim.
3. A late report never revives a wait that has ended.
4. The victim was the cheapest unprotected transaction in its cycle when it was chosen, weighing work lost and earlier aborts.
5. In one run of the server, nobody is aborted for a cycle that another victim already breaks. That includes a victim that became protected after its order was sent: its cycle brings no other order until that one is refused, or a whole timeout has passed since it was withdrawn.
6. Every real deadlock that has an unprotected transaction is broken, as long as its shards' reports are accepted and they carry out their orders. That holds whatever short-lived waits pass through it, and even while other deadlocks keep coming or can't be broken, within the limits that README.md gives.
7. In a server with room, a report within the limits is never refused for its size, and no queue that fits keeps a deadlock from being broken.
8. The log names a victim exactly when a reply has first carried its order.
9. A slow shard's waits are each held for confirmation twice at most, however long the traffic goes on.
10. No reply, not even a repeat, orders an abort of a transaction that a shard's last accepted list protects, in whichever session, unless that shard has since been dropped or the server restarted.
11. `SAME` stands for the list that the shard took just before it, and never for any other. While a shard's calls are accepted in order, it does all that a report of that list would, with the same victims and explanations. If that list was lost, refused or overtaken, `SAME` is refused and changes nothing, or else a wait that has ended could be confirmed, against rule 1.
12. `SAME` holds up other shards no more than whole reports would. Where every shard would be kept if all sent whole reports, none is dropped because some send `SAME`.

## Other rules
**Finding and confirming**
- Cycles are looked for every 20 ms or so, in the background. So the report that completes or confirms a cycle never gets the news in its own reply.
- A transaction that waits for itself is a cycle of one.
- Cycles that share a transaction may be confirmed together, and one that shares a wait with a cycle that's being confirmed has to wait its turn. So a slow shard can hold up all of them until it answers or is dropped.
- A shard may be asked about the same wait again, with a higher ticket. The shards of a cycle whose transactions are all protected are asked over and over, for as long as it lasts.
- A shard that keeps calling without answering a `CONFIRM` is dropped after the timeout, as a silent one is. A `JOIN` counts as hearing from a shard, so one that keeps joining and never reports keeps its old protections.

**Choosing victims**
- Earlier aborts are counted by the attempt number, so `pay/3` has had two, of any cause.
- The protected are spared first, and then the dearest. Each cycle loses its cheapest unprotected one, even if that takes many to spare one: 2,000 that cost 1 each are aborted to spare one that costs 2. Among equal costs, the victim is the name that sorts last, and then the lower attempt.
- At most 64 victims are named at once among cycles that share transactions, and fewer if the cycles are very long. The rest are confirmed again first, so a huge tangle may be slow, and its cheapest cycles wait longest.

**Orders**
- An order explains only the first 100 waits of its cycle.
- When an order is withdrawn because its cycle gets another victim, the later victim's order stands. So if the earlier one had already been sent, both may be aborted.
- If a victim is still deadlocked when its order is withdrawn, and no reply has had that order, the cycles that its tangle has then go first. Until replies have named their victims, or they end, nobody in them is named for a newer cycle.
- A victim's waits are ignored while its order stands, and for the timeout after that, while other shards hear of the abort. So if it never was aborted, its next deadlock may take that much longer to break. There's no such delay if its order was withdrawn before any reply had it, or was refused.

**The log**
- An order is logged as withdrawn if it stood until the report that protects its victim, even if that report also ends one of its waits. One that was already withdrawn for another reason can still be refused, but that isn't logged.
- An all-protected cycle that loses a protection and gets it back is logged again, unless that was too quick for the search to see.
- A shard that goes silent after it's sent an order is dropped first, which withdraws the order. So the log says that it has stopped answering, and not that the order is overdue.

**Memory**
- The server keeps 3 KB free for each line of all the lists, besides what the reports that are still arriving take. A report with too many lines is `too_large`, and not `busy`, even when there's no room.
