// What shards tell the server. Each range is part of a type, so it's checked where it's read.

// The name of a shard or a transaction.
pub type Name = Text where is_name(it)

fn is_name(text: Str) -> Bool {
  1 <= text.size <= 64
    and text.bytes.all(c => c is 'a'..='z' | 'A'..='Z' | '0'..='9' | '-' | '_' | '.' | ':')
}

// Tells one run of a shard's reports from another.
pub type Session = distinct Int

pub type Attempt = Int where 1 <= it <= 1_000_000

// One attempt at a transaction. A retry keeps the name, but is another Transaction.
pub data Transaction { name: Name, attempt: Attempt }

pub Transaction is Shown {
  fn text(self) -> Text { "{@name}/{@attempt}" }
}

// The waiter can't go on until the holder ends.
pub data Wait { waiter: Transaction, holder: Transaction }

// A shard numbers its waits in the order that they begin, so a wait that ends and begins again has
// a new id.
pub type WaitId = Int where it >= 1

// What a transaction has done on one shard, in any unit that the shards share.
pub type Work = Int where 0 <= it <= 1_000_000_000_000

// All that a shard has to say at one moment.
pub data WaitingList {
  waits: Map<WaitId, Wait> = Map(),
  work: Map<Transaction, Work> = Map(),
  protected: Set<Transaction> = Set(),  // Those that can't be aborted.
}

// How many lines it takes to send.
pub fn WaitingList.line_count(self) -> Int { @waits.size + @work.size + @protected.size }

// The first line of a `REPORT`, or all of a `SAME`.
pub data Heading {
  session: Session,
  number: Int,      // It's higher than that of any list that was taken earlier.
  ticket: Int = 0,  // The latest one that the shard had received before it took this list.
}

pub data Report { heading: Heading, list: WaitingList }

// A wait, and where it was reported.
pub data Link { shard: Text, session: Session, id: WaitId, wait: Wait }

// Tells a wait from all others, since no two shards have the same session.
pub type LinkKey = (Session, WaitId)

pub fn Link.key(self) -> LinkKey { (@session, @id) }
