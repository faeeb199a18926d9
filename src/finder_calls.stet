// Takes the shards' calls, and drops the shards that stop calling.
part of finder

// What a shard is told in reply to a report.
pub data Reply {
  request: Request?,
  aborts: List<Frozen<Verdict>>,
  new_aborts: List<Frozen<Verdict>> = [],  // Those of them that no earlier reply has had.
  withdrawn: List<Frozen<Verdict>> = [],   // Sent orders, of any shard, that its protections end.
}

// Starts a session, and forgets the shard's waits and work. Its protections are kept, since a
// prepared transaction outlasts a session.
pub fn Finder.join(edit self, name: Str, now: MonotonicTime) -> Session {
  claim Int(result) > old @last_session and Int(result) == @last_session
  claim @shards.get(name) is some(shard)
    and shard.list.waits.is_empty()
    and shard.list.work.is_empty()
    and shard.report_number == 0

  @last_session += 1
  session = Session(@last_session)
  protected = @shards.get(name)?.list.protected else Set()
  @shards.put(name, Shard(session, now, protected))
  session
}

// Makes a report its shard's list, and returns the reply.
pub fn Finder.accept(edit self, name: Str, report: Report, now: MonotonicTime) -> Reply {
  // **Late reports.** One is refused if it was overtaken or its session has ended, and then no
  // shard's record changes. Any other that keeps to the protocol becomes its shard's list.
  claim succeeds == ((old @shards).get(name) is some(shard) and shard.would_accept(report))
  claim every other: Text {
    if fails or other != name { identical(@shards.get(other), (old @shards).get(other)) }
  }

  claim if succeeds { @shards.get(name) is some(shard) and shard.holds(report) }

  // **Tickets.** A shard's record has the highest that a reply has sent it, and the highest that a
  // report has quoted, which was sent before that report arrived.
  claim if succeeds {
    (old @shards).get(name) is some(was)
      and @shards.get(name) is some(shard)
      and shard.ticket_sent == max(was.ticket_sent, result.request?.ticket else 0)
      and shard.ticket_quoted == max(was.ticket_quoted, report.heading.ticket)
      and report.heading.ticket <= was.ticket_sent
  }

  // A reply only has orders that a round has made for this shard, and whose waits are all listed.
  claim if succeeds {
    every verdict in result.aborts {
      (old self).orders_of(name).has(verdict)
        and every step in verdict.cycle { @is_listed(step.link) }
    }
  }

  // **One victim.** No reply orders an abort for a cycle in which anyone else is set aside.
  claim if succeeds {
    every verdict in result.aborts {
      every step in verdict.cycle {
        step.link.wait.waiter == verdict.victim() or not @set_aside.has(step.link.wait.waiter)
      }
    }
  }

  // **Never the protected.** No reply orders an abort of a transaction that any latest list
  // protects, or that any report has protected since it was chosen.
  claim if succeeds {
    every verdict in result.aborts {
      not @protects(verdict.victim()) and not @was_protected(verdict.victim())
    }
  }

  // **Withdrawn.** A sent order that this report protects its victim from has its timeout start
  // now.
  claim if succeeds {
    every shard: Text {
      every verdict in (old self).orders_of(shard) {
        if report.list.protected.has(verdict.victim()) and (old self).is_under_way(verdict) {
          result.withdrawn.has(verdict) and @set_aside.get(verdict.victim())?.last_wanted == now
        }
      }
    }
  }

  // An order is new just if its victim wasn't noted as told before.
  claim if succeeds {
    every verdict: Frozen<Verdict> {
      result.new_aborts.has(verdict)
        == (result.aborts.has(verdict)
          and (old @set_aside).get(verdict.victim())?.stage is some(:chosen))
    }
  }

  // The reply's victims are noted as told, and the report's as protected. Nothing else about
  // victims changes.
  claim every victim: Transaction {
    if succeeds and result.aborts.any(verdict => verdict.victim() == victim) {
      @has_told(old self, victim, report.heading.session, now)
    } else if succeeds {
      @set_aside.get(victim)
        == after_protections((old @set_aside).get(victim), victim, report, result.withdrawn, now)
    } else {
      @set_aside.get(victim) == (old @set_aside).get(victim)
    }
  }

  // This looks at the old list, since the new one may also end a wait of an order that it
  // withdraws.
  withdrawn = @sent_orders_against(report.list.protected)
  edit shard = @shards.get_to_edit(name) else fail Refusal.session
  highest_before = shard.highest_wait
  shard.accept(report, now)
  if shard.highest_wait > highest_before { @needs_search = true }
  request = shard.make_request()
  for victim in note_protections(edit @set_aside, report, withdrawn, now) {
    @stale_through.put(victim, @knots_found)
  }

  aborts = @orders_for(name)
  new_aborts = aborts.filter(verdict => not @set_aside.at(verdict.victim()).was_told())
  @note_sent(aborts, report.heading.session, now)
  Reply { request, aborts, new_aborts, withdrawn }
}

// Returns the report that a shard's `SAME` stands for.
pub fn Finder.expand_same(self, name: Str, heading: Heading) -> Report {
  // **The same list.** It's this session's list with the number just before, and `accept` takes it.
  claim succeeds == (@shards.get(name) is some(shard) and shard.would_expand(heading))
  claim if succeeds {
    @shards.get(name) is some(shard)
      and shard.is_repeated_by(result, heading)
      and shard.would_accept(result)
  }

  shard = @shards.get(name) else fail Refusal.session
  shard.expand_same(heading)
}

// Ends the sessions of shards that have stopped answering, so that their waits don't hold up the
// other cycles in their knots. Returns their names.
pub fn Finder.drop_silent_shards(edit self, now: MonotonicTime) -> List<Text> {
  // A shard is dropped just if the whole timeout has passed, and is otherwise left as it was.
  claim every name: Text {
    if (old @shards).get(name) is some(shard) and now - shard.last_heard <= @timeout {
      identical(@shards.get(name), (old @shards).get(name))
    } else {
      not @shards.has(name)
    }
  }

  silent = @shards.keys_where((_, shard) => now - shard.last_heard > @timeout)
  prove every name: Text {
    silent.has(name) == (@shards.get(name) is some(shard) and now - shard.last_heard > @timeout)
  }

  for at, name in silent {
    invariant every other: Text {
      if silent[..at].has(other) {
        not @shards.has(other)
      } else {
        identical(@shards.get(other), (old @shards).get(other))
      }
    }

    @shards.remove(name)
  }

  silent
}

// ## What the latest lists say

// Whether the latest list of a link's shard still has it.
fn Finder.is_listed(self, link: Link) -> Bool {
  @shards.get(link.shard) is some(shard)
    and shard.session == link.session
    and shard.list.waits.get(link.id) == link.wait
}

fn Finder.is_protected(self, transaction: Transaction) -> Bool {
  @shards.any((_, shard) => shard.list.protected.has(transaction))
}

// How many lines a shard's latest list has.
pub fn Finder.lines_of(self, name: Str) -> Int { @shards.get(name)?.list.line_count() else 0 }

pub fn Finder.total_lines(self) -> Int { @shards.keys().sum(name => @lines_of(name)) }
