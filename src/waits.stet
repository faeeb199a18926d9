// What shards tell the server. Each range is part of a type, so it's checked where it's read.

// The name of a shard or a transaction.
pub type Name = Text where is_name(it)

fn is_name(text: Str) -> Bool {
  1 <= text.size <= 64
    and text.bytes.all(c => c is 'a'..='z' | 'A'..='Z' | '0'..='9' | '-' | '_' | '.' | ':')
}

// Tells one run of a shard's reports from another.
pub type Session = distinct Int
