import sim
import tasks
import server/scenarios

with scenarios

// A simulated server has no memory limit, so a panic stops the task here. test/memory.py has the
// rest.
test "running out of memory gets a reply, but not inside an answer that has begun" {
  sim.allow_panics(1)
  door = net.listen("127.0.0.1", 9000)
  writer = net.connect("127.0.0.1", 9000)
  :ok(socket) = Net.accept(door) else panic("the writer has connected")

  has_begun = each(false, true)
  tasks.isolated(() => {
    begun = BegunAnswer { socket: socket.id() }
    if not has_begun { begun.cancel_cleanup() }
    panic("stopped")
  }) catch _ {}

  Net.shutdown(writer)
  send_goodbye(socket, :stopped(:memory))

  var reply = List<u8>()
  _ = Net.read(writer, edit reply, 100)
  expect reply == if has_begun { "" } else { "ERR out_of_memory\n" }
}
