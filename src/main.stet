// deadlock-finder --listen HOST:PORT [--timeout 10s]
//
// Finds deadlocks that span database shards. TOKENS names the shards, as `name:token,name:token`.
// README.md describes the protocol.
import cli
import net
import tasks
import server/config
import server/listener
import ./finder { Shared, Timeout }
import ./refusal_log { RefusalLog, Refusals }
import ./rounds
import ./talk
import ./waits { Name }

data Options is cli.Cli {
  listen: net.Address,     // where shards connect
  timeout: Timeout = 10s,  // how long shards get to answer, or to hear of an abort
}

// The exit code is 2 for a bad option or setting, and 1 for any other failure.
fn main() {
  Options { listen: address, timeout } = cli.read<Options>("deadlock-finder")
  tokens = config.tokens_from_env("TOKENS")
  if tokens.names().first_where(name => Name.of(name) is none) is some(name) {
    fail config.exit_error(2, "TOKENS has {name}, which can't be a shard's name")
  }

  with Shared = finder.new(timeout), Refusals = RefusalLog(timeout) {
    has_listened = listener.serve(
      address.host,
      address.port,
      talk.options,
      port => Console.line("listening on {address.line_with_port(port)}"),
      connection => talk.handle_connection(edit connection, tokens),
      talk.send_goodbye,
      background: rounds.run,
    )
    if not has_listened { tasks.quit(1) }
  }
}
