// Small descriptions of servers and timings, for tests to generate.

import netboot { Action, Config, Offer, ScriptedServer, Timing }
import ../samples { offer_from }
import ./lab { address, config }

// Times are whole multiples of half a second, so that arrivals often tie with deadlines.
pub type Ticks = Int where 1 <= it <= 12
pub type Step = answer | drop | delay(Ticks) | repeat(Ticks) | decline | vanish
pub type Steps = List<Step> where 1 <= it.size <= 4
pub type Rank = Int where 0 <= it <= 2
pub type FewTries = Int where 1 <= it <= 3

// The policy's rank for each image that a server offers, or none if it rejects that one.
pub type ImageRanks = List<Rank?> where it.size <= 4

// Leases are about as long as the waits, so that their ends often tie with other times.
pub type ShortLease = Int where 1 <= it <= 24
pub type ShortLeases = List<ShortLease?> where 1 <= it.size <= 4

pub data ServerPlan {
  on_discover: Steps,
  on_request: Steps,
  ranks: ImageRanks,
  is_fallback: Bool,
  on_renew: Steps = [:answer],
  leases: ShortLeases = [none],
}

pub type ServerPlans = List<ServerPlan> where it.size <= 4

pub data TimingPlan {
  window: Ticks,
  wait: Ticks,
  life_after_window: Ticks,
  tries: FewTries,
  first_delay: Ticks,
  cap: Ticks,
}

fn Step.action(self) -> Action {
  match self {
    :answer => :answer
    :drop => :drop
    :delay(ticks) => :delay(500ms * ticks)
    :repeat(ticks) => :repeat(500ms * ticks)
    :decline => :decline
    :vanish => :vanish
  }
}

pub fn TimingPlan.timing(self) -> Timing {
  Timing {
    offer_window: 500ms * @window,
    confirmation_wait: 500ms * @wait,
    lifetime: 500ms * (@window + @life_after_window),
    tries: @tries,
    first_delay: 500ms * @first_delay,
    max_delay: 500ms * @cap,
  }
}

// Each server is named for its position, and so is the version of each of its images.
pub fn servers(plans: [ServerPlan]) -> List<ScriptedServer> {
  List.filled_by(plans.size, at => ScriptedServer {
    at: address("{at}"),
    offers: List.filled_by(plans[at].ranks.size, image => offer_from("{at}", "{image}")),
    on_discover: plans[at].on_discover.map(step => step.action()),
    on_request: plans[at].on_request.map(step => step.action()),
    on_renew: plans[at].on_renew.map(step => step.action()),
    lease_seconds: plans[at].leases.map(seconds => netboot.LeaseSeconds.of(try seconds)),
  })
}

pub fn config_for(plans: [ServerPlan], timing: Timing) -> Config {
  var given = config(timing)
  for at, plan in plans {
    if plan.is_fallback { given.fallback_servers.push(address("{at}")) }
  }

  given
}

pub fn rank_of(plans: [ServerPlan], offer: Offer) -> Int? {
  try plans[try offer.server.to_int()].ranks[try offer.image.version.to_int()]
}
