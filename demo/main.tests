import fake_net
import sim
import ../tests/lab { use_exact_times }

test "a socket whose sends say that it's closed ends the attempt at the first one" with fake_net {
  use_exact_times()
  socket = net.listen_udp(loopback, 0)
  start = Clock.monotonic()

  Udp.send.answer_next(:closed)
  expect run_machine(socket, 6700) fails netboot.BootError.transport_closed
  expect Udp.send.calls.size == 1
  expect Udp.receive never called
  expect Clock.monotonic() == start
}

test "the demo fails if its lease runs out while its work is held up" with fake_net {
  use_exact_times()
  server_socket = net.listen_udp(loopback, 6700)
  socket = net.listen_udp(loopback, 0)
  tasks.cancel_when(
    () => {
      expect tasks.limit_waits(5s, () => run_machine(socket, 6700)) fails netboot.KeepError.ran_out
    },
    () => {
      tasks.limit_waits(4s, () => serve(server_socket))
      sim.block_core(10s)
      _ = tasks.sleep(1h)
    },
  )
}
