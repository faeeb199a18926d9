"""The shards' end of the protocol, on real sockets."""
import itertools
import socket
import time

from .server import PORT, token_of

PAUSE = 0.03  # Seconds between a shard's calls, which is enough for a round to run.


class Busy(Exception):
    pass


def sign_in(name, connections):
    """Opens them all before it reads a reply, which is far quicker on a busy server."""
    sockets = [socket.create_connection(("127.0.0.1", PORT), 60) for _ in range(connections)]
    pool = [opened.makefile("rw") for opened in sockets]
    for stream in pool:
        print(f"HELLO {token_of(name)}", file=stream, flush=True)
    assert all(stream.readline() == f"OK {name}\n" for stream in pool)
    return pool


class Shard:
    """One session, whose waits are (waiter, holder) pairs. It aborts whoever it's told to."""

    def __init__(self, name, waits, work, protected=(), uses_same=False, connections=1):
        self.waits = dict(enumerate(waits, 1))
        self.work = work
        self.protected = protected
        self.uses_same = uses_same  # After its first list, which then mustn't change.
        self.number = self.ticket = 0
        self.last_orders = None  # The latest reply that named a victim.
        self.pool = itertools.cycle(sign_in(name, connections))
        self.session = self.call(["JOIN"])[0].removeprefix("OK ")

    def call(self, lines):
        self.stream = next(self.pool)
        self.stream.write("\n".join(lines) + "\n")
        self.stream.flush()
        reply = []
        while not reply or not reply[-1].startswith(("OK", "ERR")):
            line = self.stream.readline()
            assert line, "the server closed the connection"
            reply.append(line.rstrip("\n"))
        return reply

    def send_list(self):
        self.number += 1
        if self.uses_same and self.number > 1:
            return self.call([f"SAME {self.session} {self.number} {self.ticket}"])
        return self.call(
            [f"REPORT {self.session} {self.number} {self.ticket}"]
            + [f"WAIT {id} {waiter} {holder}" for id, (waiter, holder) in self.waits.items()]
            + [f"WORK {transaction} {amount}" for transaction, amount in self.work.items()]
            + [f"PROTECT {transaction}" for transaction in self.protected]
            + ["END"]
        )

    def report(self):
        """Returns the victims that the reply names."""
        reply = self.send_list()
        if reply == ["ERR busy"]:
            raise Busy
        assert reply[-1] == "OK", reply[-1]
        victims = []
        for words in map(str.split, reply):
            if words[0] == "CONFIRM":
                self.ticket = int(words[1])
            elif words[0] == "ABORT":
                victims.append(words[1])
                self.last_orders = reply
        return victims

    def forget(self, aborted):
        self.waits = {id: wait for id, wait in self.waits.items() if aborted.isdisjoint(wait)}


class Deadline:
    def __init__(self, seconds):
        self.seconds = seconds
        self.end = time.monotonic() + seconds

    def check(self):
        assert time.monotonic() < self.end, f"it took over {self.seconds} s"


def report_until(is_done, shards, deadline):
    """Has the shards report in turn, until `is_done` accepts the victims so far. Returns those."""
    victims = set()
    while True:
        for shard in shards:
            victims.update(shard.report())
            if is_done(victims):
                return victims
        deadline.check()
        time.sleep(PAUSE)


def expect_one_victim(victim, told, other, seconds):
    """Has two shards report until the first is told of this victim. Returns that reply."""
    assert report_until(any, [told, other], Deadline(seconds)) == {victim}
    assert not other.last_orders
    reply = told.last_orders
    for _ in range(3):  # A needless victim would show in these.
        assert told.report() == [victim] and not other.report()
        time.sleep(PAUSE)
    return reply
