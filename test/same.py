#!/usr/bin/env python3
"""Checks on the built server that shards which send SAME don't hold up the others."""
import sys
import time

sys.dont_write_bytecode = True
from support.crowds import POOL_SIZE, check_crowds, check_same_is_no_worse
from support.server import NAMES, with_server
from support.shards import Deadline, Shard, report_until


def check_dead_connection():
    """A connection whose replies are never read mustn't hold up its shard's SAME on another."""
    ring = [f"t{at}/1" for at in range(2_000)]
    shard = Shard(NAMES[0], zip(ring, ring[1:] + ring[:1]), {}, connections=2)
    report_until(lambda _: shard.ticket, [shard], Deadline(60))

    # None of these quotes the ticket, so each reply asks about all the waits again.
    numbers = range(shard.number + 1, shard.number + 5_000)
    dead = next(shard.pool)
    dead.writelines(f"SAME {shard.session} {number}\n" for number in numbers)
    dead.flush()
    time.sleep(2)  # The replies fill the socket's buffers.
    began = time.monotonic()
    assert shard.call([f"SAME {shard.session} {numbers.stop}"]) == ["ERR resend"]
    assert time.monotonic() - began < 5
    dead.close()


check_crowds(1)
check_same_is_no_worse("waits", POOL_SIZE)  # slow/same_pooled.py has the rest.
with_server(check_dead_connection)
