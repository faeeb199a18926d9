// What the server knows about one shard.
import ./waits { Session }

pub type Shard { pub readonly session: Session }

pub fn Shard.new(session: Session) -> Shard { Shard { session } }
