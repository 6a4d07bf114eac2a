// Receives test builds' datagrams, and saves their reports. It never replies, so a forged sender's
// address can't be used to flood anyone.
import net
import queue
import tasks
import server/rules
import ./reports { Datagram }
import ./state { database }

const max_udp_bytes = 65_536  // No datagram is too large to be received and counted.
const max_waiting = 4_096
const max_batch = 128

// One task receives while another waits for the disk, since the system's own buffer is small.
pub shared port Waiting = queue.Queue<Datagram> { handle }

fn waiting(take request: queue.Request<Datagram>) -> queue.Response<Datagram> {
  Waiting.handle(request)
}

pub fn new_queue() -> queue.Queue<Datagram> { queue.Queue<Datagram>.new(max_waiting) }

// Counts what has happened since the server started. Builds get no replies, so this is the only way
// to find out that one is sending bad reports.
pub shared port Counters = Counts { add, lines }

pub type Counts { by_label: Map<Text, Count> = Map() }
type Count { total: Int = 0, suffix: Text = "" }

pub fn Counts.new() -> Counts { Counts {} }

pub fn Counts.add(edit self, label: Str, latest: Str?) {
  edit count = @by_label.get_or_insert(label, Count {})
  count.total += 1
  count.suffix = if latest is some(example) { " latest={example}" } else { "" }
}

pub fn Counts.lines(self) -> List<Text> {
  @by_label.map((label, count) => "{label} count={count.total}{count.suffix}").sorted()
}

// Runs until it's canceled, and then saves what it has already received.
pub fn run(socket: net.Socket, key_hash: [u8; 32]) {
  _ = tasks.all(() => receive(socket, key_hash), save_as_they_come)
  for batch in queue.drain(waiting).chunks(max_batch) { save(batch) }
}

// In a worker, a panic would lose only one batch.
fn save_as_they_come() {
  tasks.workers(max_tasks: 1, () => queue.pop_many(waiting, max_batch), batch => save(batch))
}

fn receive(socket: net.Socket, key_hash: [u8; 32]) {
  var bytes = List<u8>()
  loop {
    bytes.clear()
    match Udp.receive(socket, edit bytes, max_udp_bytes) {
      :ok(_, _) => enqueue(bytes, key_hash)
      :refused | :timed_out => {}
      :canceled => return
      :closed | :malformed => panic("the socket for reports failed")
    }
  }
}

fn enqueue(bytes: [u8], key_hash: [u8; 32]) {
  datagram = reports.parse(bytes, key_hash) catch reason {
    return Counters.add("datagrams {reason.name}", none)
  }

  if not queue.try_put(waiting, datagram) { Counters.add("datagrams overflowed", none) }
}

fn save(batch: [Datagram]) {
  outcomes = tasks.uncanceled(30s, () => {
    database.change(rules.no_caller(), (state, _) => state.add_batch(batch))
  }) catch e {
    Log.line("can't save {batch.size} datagrams: {e}")
    for _ in batch { Counters.add("datagrams save_failed", none) }
    return
  }

  for i, datagram in batch {
    id = datagram.playthrough
    for j, (number, _) in datagram.reports {
      example = "{id.story}/{id.tester}/{id.name}/{number}"
      Counters.add("reports {outcomes[i][j].name}", example)
    }
  }
}
