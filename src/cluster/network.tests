// The shards' end of the protocol, and a network that loses, repeats and reorders what's sent.
import random
import /src/finder { Reply }
import /src/waits { Heading, Report, Session, WaitingList }
import ./database { shard_names }

// A call, and the step at which its list was taken. If it's a SAME, the finder only gets its
// heading.
pub data Letter { shard: Int, report: Report, taken_at: Int, is_same: Bool }
pub data Answer { shard: Int, session: Session, reply: Reply }

pub data Network {
  uses_same: Bool,
  headings: Map<Int, Heading> = Map(),  // Each shard's session, last number and latest ticket.
  previous: Map<Session, WaitingList> = Map(),  // The last list taken, unless it has to be resent.
  quiet_until: List<Int> = List.filled(shard_names.size, 0),  // When each shard's outage ends.

  // Those that are on their way.
  letters: List<Letter> = [],
  answers: List<Answer> = [],
}

// ## The shards' end

pub fn Network.start_session(edit self, shard: Int, session: Session) {
  @headings[shard] = Heading { session, number: 0 }
}

pub fn Network.is_current(self, shard: Int, session: Session) -> Bool {
  @headings[shard].session == session
}

pub fn Network.write_letter(edit self, shard: Int, list: WaitingList, step: Int) -> Letter {
  @headings[shard].number += 1
  heading = @headings[shard]
  is_same = @previous.get(heading.session) == list
  if @uses_same { @previous[heading.session] = list }
  Letter { shard, report: Report { heading, list }, taken_at: step, is_same }
}

// Has the session send its next list whole.
pub fn Network.note_resend(edit self, session: Session) { @previous.swap_remove(session) }

pub fn Network.note_ticket(edit self, answer: Answer) {
  edit heading = @headings[answer.shard]
  heading.ticket = max(heading.ticket, answer.reply.request?.ticket else 0)
}

// ## Faults

// Takes any letter that's on its way, and returns it unless it's lost. It may also come again.
pub fn Network.take_any_letter(edit self, edit rng: random.Rng) -> Letter? {
  letter = @letters.swap_remove(rng.below(@letters.size))
  is_repeated = rng.below(8) == 0
  if is_repeated { @letters.push(letter) }
  if is_lost(edit rng) { none } else { letter }
}

pub fn Network.take_any_answer(edit self, edit rng: random.Rng) -> Answer {
  @answers.swap_remove(rng.below(@answers.size))
}

pub fn is_lost(edit rng: random.Rng) -> Bool { rng.below(8) == 0 }
