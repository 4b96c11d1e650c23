// Transports that stand between the client and the enclosing one, and misbehave in some way.

import netboot { Address, Query, QueryKind, Transport }
import sim
import tasks

// What goes wrong with one send. The query goes out in every case but the last.
pub type SendFault =
  | slow(Duration)      // The send takes this long, unless it's interrupted.
  | blocking(Duration)  // It takes this long, and can't be interrupted.
  | failed

// The first `count` sends of these kinds have this fault.
pub data FaultySender { kinds: List<QueryKind>, fault: SendFault, count: Int = Int.max_value() }

pub FaultySender is Transport {
  fn send(edit self, to: Address, query: Query) -> Transport.send {
    if @count == 0 or not @kinds.has(query.kind) { return Transport.send(to, query) }
    @count -= 1
    if @fault == :failed { return :failed }

    outcome = Transport.send(to, query)
    match @fault {
      :slow(time) => if tasks.sleep(time) == :woke { outcome } else { :canceled }
      :blocking(time) => {
        sim.block_core(time)
        outcome
      }
      :failed => never
    }
  }

  forward receive
}
