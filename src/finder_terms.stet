// The terms that the finder's claims use. None of this is built.
part of finder

// Whether a wait is over, or the session that it was reported in.
spec fn Finder.has_ended(self, link: Link) -> Bool {
  match @shards.get(link.shard) {
    some(shard) if shard.session == link.session => shard.has_ended(link.id)
    else => Int(link.session) <= @last_session
  }
}

// Whether the same has passed between the shards and each of these finders.
spec fn Finder.has_heard_the_same(self, other: Finder) -> Bool {
  @last_session == other.last_session and every name: Text {
    match (@shards.get(name), other.shards.get(name)) {
      (some(ours), some(theirs)) => ours.session == theirs.session
        and identical(ours.waits, theirs.waits)
        and ours.highest_wait == theirs.highest_wait
        and ours.ticket_sent == theirs.ticket_sent
        and ours.ticket_quoted == theirs.ticket_quoted
      (ours, theirs) => ours is none and theirs is none
    }
  }
}
