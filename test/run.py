#!/usr/bin/env python3
"""Runs the built server on real sockets, with many shards at once and the largest reports.

PROGRAM is its path, and PORT is a free port. WAITS may raise each shard's share, up to 100000.
"""
import functools
import os
import random
import sys
import time
from concurrent.futures import ThreadPoolExecutor

sys.dont_write_bytecode = True
from support.queues import LONGEST_QUEUE, check_queue, make_queue, waits_in
from support.server import LONG_NAMES, NAMES, read_log, with_server
from support.shards import PAUSE, Busy, Deadline, Shard, expect_one_victim, report_until

WAITS = int(os.environ.get("WAITS", 1000))


def expect_victims(title, shard_count, waits, work, expected):
    """Deals the waits out to the shards, which all report at once until the victims are gone."""
    began = time.monotonic()
    shards = [
        Shard(name, waits[i::shard_count], work if i == 0 else {})
        for i, name in enumerate(NAMES[:shard_count])
    ]
    aborted = set()
    with ThreadPoolExecutor(shard_count) as pool:
        calls_left = 4  # A few more, in which a needless victim would show.
        while calls_left:
            assert time.monotonic() - began < 300, f"{title}: only {len(aborted)} victims"
            for victims in pool.map(Shard.report, shards):
                aborted.update(victims)
            assert aborted <= expected, f"{title}: {sorted(aborted - expected)[:5]} were aborted"
            for shard in shards:
                shard.forget(aborted)
            calls_left -= aborted == expected
            time.sleep(PAUSE)

    for shard in shards:
        shard.call(["JOIN"])  # This drops its waits.
        shard.stream.close()
    print(f"{title}: {len(waits)} waits, {len(aborted)} victims, {time.monotonic() - began:.1f} s")


def check_loads():
    total = WAITS * len(NAMES)
    ring = [(f"ring{i}/2", f"ring{(i + 1) % total}/2") for i in range(total)]
    work = {f"ring{i}/2": 1 for i in range(1000)}
    expect_victims("one long cycle", 100, ring, work, {max({a for a, _ in ring} - set(work))})

    pairs = [(f"{a}{i}/1", f"{b}{i}/1") for i in range(total // 2) for a, b in ("ab", "ba")]
    expect_victims("many short cycles", 100, pairs, {}, {f"b{i}/1" for i in range(total // 2)})

    crowd = [f"crowd{i:03}/1" for i in range(300)]
    everyone = [(a, b) for a in crowd for b in crowd if a != b]
    expect_victims("everyone waits for everyone", 100, everyone, {}, set(crowd[1:]))

    readers = {f"reader{i}/1" for i in range(2000)}
    star = [wait for reader in readers for wait in (("hub/1", reader), (reader, "hub/1"))]
    expect_victims("one dear transaction in many cycles", 10, star, {"hub/1": 9}, readers)

    # The longest names and numbers, on as many lines as one report may have.
    big = longest_names(200_000)
    queue = [(big[0], big[1]), (big[1], big[0])] + [(behind, big[0]) for behind in big[2:100_000]]
    work = {transaction: 10**12 for transaction in big} | {big[0]: 5, big[2]: 0}
    expect_victims("the largest report", 1, queue, work, {big[0]})


@functools.cache
def longest_names(count):
    return [f"{i:064}/1000000" for i in range(count)]


def check_protected_queue(begins_as_stalemate, uses_same):
    """The longest queue for the row of `b`, who is the only one that can be aborted."""
    queue = make_queue(LONGEST_QUEUE - 1) + ["a/1"]
    east = Shard(NAMES[0], waits_in(queue), {}, queue, uses_same)
    west_uses_same = uses_same and not begins_as_stalemate  # Or else its list changes.
    west = Shard(NAMES[1], [("b/1", "a/1")], {"b/1": 5}, (), west_uses_same)
    if begins_as_stalemate:
        west.protected = ["b/1"]
        # By its third ticket, it has been confirmed twice.
        assert not report_until(lambda _: west.ticket >= 3, [west, east], Deadline(60))
        assert read_log().count("no victim") == 1
        west.protected = []

    assert expect_one_victim("b/1", west, east, seconds=10)[0] == "ABORT b/1 1 2"


def check_readers():
    """A lasting deadlock, with as many readers passing through it as one report can list."""
    east = Shard(NAMES[0], [("c/2", "d/2"), ("d/2", "a/1")], {})
    west = Shard(NAMES[1], [("a/1", "b/2"), ("b/2", "c/2")], {})

    def add_reader(n):
        west.waits |= {2 * n + 1: ("b/2", f"r{n}/2"), 2 * n + 2: (f"r{n}/2", "a/1")}

    for n in range(1, 50_000):
        add_reader(n)
    for oldest in range(1, 100):
        assert not east.report()
        if victims := west.report():
            break
        del west.waits[2 * oldest + 1], west.waits[2 * oldest + 2]
        add_reader(oldest + 49_999)
        time.sleep(0.1)

    assert victims == ["a/1"]


def largest_shard(name, more_waits=0, more_work=0, more_protections=0):
    """Returns a shard with the longest names and numbers, whose waits make no cycle."""
    big = longest_names(200_000 + more_work)
    shard = Shard(name, [], dict.fromkeys(big, 10**12), longest_names(200_000 + more_protections))
    shard.waits = {2**63 - 1 - i: (big[i], big[i + 1]) for i in range(100_000 + more_waits)}
    return shard


def check_limits():
    shard = largest_shard(NAMES[0])
    for _ in range(3):  # The first replaces an empty list, and the others one as large.
        assert shard.send_list() == ["OK"]
    shard.uses_same = True
    for _ in range(3):
        assert shard.send_list() == ["OK"]
    for _ in range(3):  # Each keeps all of its protections.
        assert shard.call(["JOIN"])[0].startswith("OK ")
    check_one_line_too_many()


def check_one_line_too_many():
    assert largest_shard(NAMES[1], more_waits=1).send_list() == ["ERR too_large"]
    assert largest_shard(NAMES[2], more_work=1).send_list() == ["ERR too_large"]
    assert largest_shard(NAMES[3], more_protections=1).send_list() == ["ERR too_large"]


def check_limits_without_room():
    """Has more arrive at once than the server could hold. Each shard must still get its answer."""
    shards = [largest_shard(name) for name in NAMES[:8]]
    with ThreadPoolExecutor(len(shards)) as pool:
        assert list(pool.map(Shard.send_list, shards)) == [["ERR busy"]] * len(shards)
    check_one_line_too_many()


def check_full_memory(uses_same):
    """Fills the server with the longest cycles, all of which it must still be able to break."""
    shards = []
    try:
        for name in NAMES:
            ring = [f"{name}-{i:050}/1" for i in range(10_000)]
            shard = Shard(name, zip(ring, ring[1:] + ring[:1]), {}, (), uses_same)
            shard.report()
            shards.append(shard)
    except Busy:
        pass

    assert 1 < len(shards) < len(NAMES)
    deadline = Deadline(60)
    while shards:  # Each stops calling once it has its victim.
        deadline.check()
        shards = [shard for shard in shards if not shard.report()]


def check_full_memory_with_two_knots():
    """Fills the server with one cycle of the longest names, which gets into a wide knot too."""
    near, side = (Shard(name, [("a/1", "b/1")] * 2, {}) for name in NAMES[:2])
    near.report()
    side.report()
    shards = []
    try:
        for name in LONG_NAMES:  # Short lines take the least room, so the most are let in.
            shard = Shard(name, [("a/1", "b/1")] * 10_000, {})
            shard.report()
            shards.append(shard)
    except Busy:
        pass

    assert 1 < len(shards) < len(LONG_NAMES)
    ring = [f"{i:064}/1" for i in range(10_000 * len(shards))]
    waits = list(zip(ring, ring[1:] + ring[:1]))
    for i, shard in enumerate(shards):
        shard.waits = dict(enumerate(waits[i :: len(shards)], 10_001))
        shard.report()

    # A small knot closes while the ring's is open, and a newer cycle touches the ring.
    deadline = Deadline(60)
    report_until(lambda _: shards[0].ticket, shards[:1], deadline)
    near.waits = {3: (ring[0], "near/1"), 4: ("near/1", ring[0])}
    near.report()
    side.waits = {3: ("self/1", "self/1")}
    report_until(any, [side], deadline)
    expected = {ring[-1], "near/1"}
    report_until(lambda victims: victims == expected, shards + [near], deadline)
    for shard in shards + [near]:  # A needless victim would show in these.
        assert expected.issuperset(shard.report())


with_server(check_loads)
with_server(check_readers)
with_server(check_limits)
with_server(check_limits_without_room, STET_MEMORY=str(32 << 20))

# The longest queue that fits, and some others.
draw = random.Random(1)
lengths = draw.sample(range(1, LONGEST_QUEUE), 4)
drawn = [(length, draw.randint(0, length)) for length in lengths]
for length, place in [(LONGEST_QUEUE, 0), (LONGEST_QUEUE, LONGEST_QUEUE)] + drawn:
    with_server(lambda: check_queue(length, place))

for begins_as_stalemate in (False, True):
    for uses_same in (False, True):
        with_server(lambda: check_protected_queue(begins_as_stalemate, uses_same))

for uses_same in (False, True):
    with_server(lambda: check_full_memory(uses_same), STET_MEMORY=str(300 << 20))

with_server(check_full_memory_with_two_knots, STET_MEMORY=str(300 << 20))
