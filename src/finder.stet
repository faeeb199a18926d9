// The state that all connections share, and the rounds in which cycles are found. A change runs on
// a draft, so if it fails or panics, the state stays as it was.
import shared_state { SharedState, Table, Visitor }
import ./refusal { Refusal }
import ./shard { Request, Shard }
import ./wait_graph
import ./waits { Link, Report, Session, WaitId }

pub shared port Shared = SharedState<Finder>

pub type Finder {
  shards: Table<Text, Shard> = Table(),
  knots: Table<Int, Knot> = Table(),  // Those that have been found, and await confirmation.
  knots_found: Int = 0,
  needs_search: Bool = false,  // Whether a cycle may have appeared since the last search.
}

// The waits of some cycles that share transactions. A wait is in one knot at most.
data Knot { questions: List<Question> }

// A wait that its shard has been asked to confirm, by quoting this ticket or a later one.
data Question { link: Link, ticket: Int }

// What a shard is told in reply to a report.
pub data Reply { request: Request? }

fn Finder.visit_tables(edit self, edit visitor: Visitor) {
  @shards.visit(edit visitor)
  @knots.visit(edit visitor)
}

pub fn new() -> SharedState<Finder> { shared_state.new(Finder {}, Finder.visit_tables) }

// ## Calls from shards

// Starts a session, and forgets all that the shard said in any earlier one.
pub fn Finder.join(edit self, name: Str, session: Session) { @shards.put(name, Shard(session)) }

pub fn Finder.accept(edit self, name: Str, report: Report) -> Reply {
  edit shard = @shards.get_to_edit(name) else fail Refusal.session
  highest_before = shard.highest_wait
  shard.accept(report)
  if shard.highest_wait > highest_before { @needs_search = true }
  Reply { request: shard.make_request() }
}

// ## Rounds

pub fn Finder.run_round(edit self) {
  if @needs_search { @search() }
}

// Finds the cycles among the waits that aren't in a knot yet, and asks their shards about them.
fn Finder.search(edit self) {
  for links in wait_graph.find_knots(@free_links()) {
    questions = links.map(link => @ask_about(link))
    @knots_found += 1
    @knots.put(@knots_found, Knot { questions })
  }

  @needs_search = false
}

fn Finder.ask_about(edit self, link: Link) -> Question {
  Question { link, ticket: @shards.at_to_edit(link.shard).ask_about(link.id) }
}

fn Finder.free_links(self) -> List<Link> {
  var in_knots = Set<(Session, WaitId)>(), links = List<Link>()
  @knots.each((_, knot) => {
    for question in knot.questions { in_knots.add((question.link.session, question.link.id)) }
  })

  for name in @shards.keys().sorted() {
    shard = @shards.at(name)
    for id, wait in shard.waits {
      if not in_knots.has((shard.session, id)) {
        links.push(Link { shard: name, session: shard.session, id, wait })
      }
    }
  }

  links
}
