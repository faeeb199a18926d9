// The state that all connections share. A change runs on a draft, so if it fails or panics, the
// state stays as it was.
import shared_state { SharedState, Table, Visitor }
import ./refusal { Refusal }
import ./shard { Shard }
import ./waits { Report, Session }

pub shared port Shared = SharedState<Finder>

pub type Finder { shards: Table<Text, Shard> = Table() }

fn Finder.visit_tables(edit self, edit visitor: Visitor) { @shards.visit(edit visitor) }

pub fn new() -> SharedState<Finder> { shared_state.new(Finder {}, Finder.visit_tables) }

// Starts a session, and forgets all that the shard said in any earlier one.
pub fn Finder.join(edit self, name: Str, session: Session) { @shards.put(name, Shard(session)) }

pub fn Finder.accept(edit self, name: Str, report: Report) {
  edit shard = @shards.get_to_edit(name) else fail Refusal.session
  shard.accept(report)
}
