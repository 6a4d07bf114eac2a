// Sends a writer an answer, or the reason that their connection is ending. Memory may run out at
// any point, and the writer has to be able to tell a whole answer from one that was cut short.
import net
import server/listener

const max_piece_bytes = 128 << 10

// If the connection's task ends partway through an answer, nothing may be sent after it, or the
// writer would read it as part of the answer.
unique type BegunAnswer { socket: net.ConnId } cleanup net.reset(socket)

pub fn send_listing(edit connection: listener.Connection, lines: [Text]) {
  // The memory for sending is taken first, while running out of it can still get its own reply.
  var piece = "OK {lines.size}\n"
  piece.reserve(min(lines.sum(line => line.size + 1), max_piece_bytes))

  begun = BegunAnswer { socket: connection.socket }
  for line in lines {
    if piece.size + line.size >= max_piece_bytes {
      connection.send(piece)
      piece.clear()
    }

    // A path may be 100 MB long, and isn't copied.
    if line.size >= max_piece_bytes { connection.send(line) } else { piece.add(line) }
    piece.push('\n')
  }

  connection.send(piece)
  connection.flush()
  begun.cancel_cleanup()
}

pub fn send_goodbye(socket: net.Conn, reason: listener.EndReason) {
  match reason {
    :full => _ = Net.write(socket, "ERR try_later\n")
    :too_long => _ = Net.write(socket, "ERR too_long\n")
    :stopped(:memory) => send_before_reset(socket, "ERR out_of_memory\n")
    :draining | :idle | :stopped(_) | :closed | :aborted => {}
  }
}

// The listener resets a connection whose task was stopped, and that can lose what the writer hasn't
// read. So this waits for them to hang up, for as long as the listener lets it.
fn send_before_reset(socket: net.Conn, reply: Str) {
  _ = Net.write(socket, reply)
  Net.shutdown(socket)

  var unwanted = List<u8>()
  while Net.read(socket, edit unwanted, 16 << 10) is :ok(_) { unwanted.clear() }
}
