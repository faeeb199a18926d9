# Cross Shard Deadlock Finder

A TCP server that joins the waiting lists of many database shards, confirms that a cycle is real and chooses a cheap transaction to abort.
