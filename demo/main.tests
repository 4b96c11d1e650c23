import fake_net
import sim

test "a socket whose sends say that it's closed ends the attempt at the first one" with fake_net {
  sim.set_max_delay(0ms)
  socket = net.listen_udp(loopback, 0)
  start = Clock.monotonic()

  Udp.send.answer_next(:closed)
  expect run_machine(socket, 6700) fails netboot.BootError.transport_closed
  expect Udp.send.calls.size == 1
  expect Udp.receive never called
  expect Clock.monotonic() == start
}
