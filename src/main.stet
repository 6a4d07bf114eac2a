// WRITER_TOKENS=name:token,… BUILD_KEY=key \
//   playtest --writers HOST:PORT --builds HOST:PORT [--data DIR]
//
// Collects playtesters' reports, and shows writers how they moved through a branching story.
// README.md describes the protocols.
import cli
import net
import settings
import system
import tasks
import server/config
import server/listener
import server/saved_state
import ./collector { Counters, Waiting }
import ./replies
import ./reports
import ./state { database }
import ./talk

// There's no way to a story or STATUS but a writer's commands, which handle_connection guards.
claim never uses talk.run_commands except [talk.handle_connection]
claim never uses saved_state.Database.state except [talk.run_commands]
claim never uses saved_state.Database.change except [talk.run_commands, collector.save]
claim never uses state.State.add_story except [talk.run_commands]
claim never uses Counters.lines except [talk.run_commands]

// Whoever sends a datagram learns nothing, since the server sends nothing over UDP.
claim never uses Udp except [Udp.listen, Udp.receive, Udp.close]

data Options is cli.Cli {
  writers: net.Address,  // where writers connect, over TCP
  builds: net.Address,   // where test builds send reports, over UDP
  data: cli.File?,       // the folder that holds the stories and reports (data by default)
}

fn serve(options: Options, writers: config.Tokens, key_hash: [u8; 32]) {
  socket = net.listen_udp(options.builds.host, options.builds.port)
  with Counters = collector.Counts.new(), Waiting = collector.new_queue() {
    has_listened = listener.serve(
      options.writers.host,
      options.writers.port,
      talk.options,
      port => Console.line("writers connect to {options.writers.line_with_port(port)}"),
      connection => talk.handle_connection(edit connection, writers),
      replies.send_goodbye,
      background: () => collector.run(socket, key_hash),
    )
    if not has_listened { tasks.quit(1) }
  }
}

// Builds get no reply, so nobody would notice a key that can't work until the playtest was lost.
fn read_key_hash() -> [u8; 32] {
  key_hash = config.secret_hash("BUILD_KEY")
  key = settings.secret("BUILD_KEY") else panic("it has just been hashed")
  if not reports.is_usable_key(key.expose()) {
    fail config.invalid("BUILD_KEY", "it has a space, or is too long for a datagram")
  }

  key_hash
}

fn main() {
  system.private_file_modes()  // so that this machine's other users can't read an unreleased story
  options = cli.read<Options>("playtest")
  writers = config.tokens_from_env("WRITER_TOKENS")
  key_hash = read_key_hash()
  data: Path = options.data?.path() else "data"
  with saved_state.Store = database.open_in(data) {
    database.upkeep().run(() => serve(options, writers, key_hash))
  }
}
