"""Queues for one row, in which each transaction waits for the holder and for all ahead of it."""
from .server import NAMES
from .shards import Shard, expect_one_victim

LONGEST_QUEUE = 446  # That fits in a report.


def make_queue(length=LONGEST_QUEUE, prefix="q"):
    return [f"{prefix}{at}/1" for at in range(1, length + 1)]


def waits_in(queue, holder="b/1"):
    return [(waiter, ahead) for at, waiter in enumerate(queue) for ahead in [holder] + queue[:at]]


def check_queue(length, place, seconds=10):
    """Queues for the row of `b`, which is deadlocked with `a`. At place 0, `a` isn't in line."""
    queue = make_queue(length)
    if place:
        queue[place - 1] = "a/1"
    waits = [] if place else [("a/1", "b/1")]
    waits += waits_in(queue)
    east = Shard(NAMES[0], waits, {"a/1": 1, "b/1": 5})
    west = Shard(NAMES[1], [("b/1", "a/1")], {})
    assert expect_one_victim("a/1", east, west, seconds) == [
        f"ABORT a/1 {waits.index(('a/1', 'b/1')) + 1} 2",
        f"BECAUSE a/1 work 1 aborts 0 cost 2 waits for b/1 on {NAMES[0]}",
        f"BECAUSE b/1 work 5 aborts 0 cost 6 waits for a/1 on {NAMES[1]}",
        "OK",
    ], (length, place)
