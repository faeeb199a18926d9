"""Times one shard's calls beside a crowd of others that keep sending their lists."""
import contextlib
import multiprocessing
import time

from .queues import LONGEST_QUEUE, check_queue, make_queue, waits_in
from .server import NAMES, read_log, with_server
from .shards import Shard

POOL_SIZE = 48  # Of connections, which a shard uses in rotation.


def keep_calling(make_shard, name, period, has_reported, should_stop):
    shard = make_shard(name)
    while not should_stop.is_set():
        began = time.monotonic()
        shard.report()
        has_reported.set()
        time.sleep(max(0, began + period - time.monotonic()))


@contextlib.contextmanager
def crowd_of(count, make_shard, period):
    """Has shards join one after another, and call once a period from processes of their own."""
    forking = multiprocessing.get_context("fork")
    should_stop, callers = forking.Event(), []
    for name in NAMES[-count:]:
        has_reported = forking.Event()
        arguments = (make_shard, name, period, has_reported, should_stop)
        callers.append(forking.Process(target=keep_calling, args=arguments, daemon=True))
        callers[-1].start()
        assert has_reported.wait(60), f"{name}'s first report wasn't accepted"

    yield
    should_stop.set()
    for caller in callers:
        caller.join()
        assert caller.exitcode == 0


def check_queue_beside_same(connections):
    """Sixteen shards send SAME for the longest queue, and mustn't get another shard dropped."""

    def with_queue(name):
        waits = waits_in(make_queue(prefix=f"{name}-"), holder=f"{name}-0/1")
        return Shard(name, waits, {}, uses_same=True, connections=connections)

    with crowd_of(16, with_queue, period=0.1):
        began = time.monotonic()
        check_queue(LONGEST_QUEUE, 0, seconds=30)
        took = time.monotonic() - began
        print(f"a queue beside sixteen that send SAME, on {connections} each: {took:.1f} s")
        assert "stopped answering" not in read_log()


def lists_of_each_kind(name):
    """The waits, work and protections of lists that are long, or cost much to answer."""
    many = [f"{name}-{at}/1" for at in range(30_000)]
    ring = list(zip(many, many[1:] + many[:1]))
    return {
        "waits": (ring[1:], {}, ()),
        "work": ([], dict.fromkeys(many, 1), ()),
        "protections": ([], {}, many),
        "an order that stands": (ring, {}, ()),
        "a cycle that's confirmed over and over": (ring, {}, many),
    }


def time_long_report(make_other):
    """Returns the median of three times, beside four shards that call as fast as they can."""
    times = []
    with crowd_of(4, make_other, period=0):
        shard = Shard(NAMES[0], waits_in(make_queue()), {})
        for _ in range(3):
            began = time.monotonic()
            shard.report()
            times.append(time.monotonic() - began)
    return sorted(times)[1]


def check_same_is_no_worse(kind, connections):
    """SAME mustn't hold up another shard more than reports, whatever the list or the connection."""

    def beside(uses_same):
        other = lambda name: Shard(name, *lists_of_each_kind(name)[kind], uses_same, connections)
        return with_server(lambda: time_long_report(other))

    whole, same = beside(False), beside(True)
    print(f"beside {kind}, on {connections}: {whole:.2f} s with REPORT, {same:.2f} s with SAME")
    assert same < 2 * whole + 0.5, (kind, connections)  # The rest is for noise.


def check_crowds(connections):
    with_server(lambda: check_queue_beside_same(connections), timeout="10s")
    for kind in lists_of_each_kind("any"):
        check_same_is_no_worse(kind, connections)
