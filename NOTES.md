# Notes

## Open questions
- **Who counts earlier aborts?** The spec doesn't say. Here the database does: a transaction is named `name/attempt`, so `pay/3` has been aborted twice. That also keeps an order to abort `pay/2` from hitting its retry. It counts aborts of any cause, and not only this server's.
- **How much do earlier aborts weigh?** The spec gives no formula. The cost of an abort is `(work + 1) × attempt²`, so a second attempt weighs four times its work, and a third nine times.
- **Must anything survive a restart?** The spec doesn't ask, so nothing is saved. Shards join again and send their lists, and a report from before the restart is refused.

## Rules that must always hold
1. A transaction is aborted only when every wait in its cycle was confirmed after the cycle was found.
2. A transaction that's merely stuck behind a cycle is never a victim.
3. A late report never revives a wait that has ended.
4. The victim is the cheapest transaction in its cycle, weighing work lost and earlier aborts.
5. Nobody is aborted for a cycle that another victim already breaks.
6. Every real deadlock is broken, as long as its shards keep calling.
