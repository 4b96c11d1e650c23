// Puts offers in order by the caller's policy, and has a policy that suits most callers.

import ./messages { Offer }

// Names of servers and versions of images, each with the most preferred first.
pub data Preferences { servers: List<Text> = [], versions: List<Text> = [] }

// A policy that goes by the server, and among equally preferred servers by the version. What isn't
// listed comes after what is, and no offer is rejected.
pub fn Preferences.rank(self, offer: Offer) -> Int {
  position(@servers, offer.server) * (@versions.size + 1) + position(@versions, offer.image.version)
}

fn position(preferred: [Text], name: Text) -> Size { preferred.find(name) else preferred.size }

pub proof fn server_outweighs_version(preferences: Preferences, first: Offer, second: Offer) {
  spec servers = preferences.servers
  spec versions = preferences.versions

  claim (preferences.rank(first) < preferences.rank(second))
    == (is_preferred(servers, first.server, second.server)
      or (not is_preferred(servers, second.server, first.server)
        and is_preferred(versions, first.image.version, second.image.version)))
}

// Whether the list has `name`, and doesn't have `other` as early or earlier.
spec fn is_preferred(preferred: [Text], name: Text, other: Text) -> Bool {
  preferred.find(name) is some(at) and not preferred[..at + 1].has(other)
}

// Returns the offers that the policy doesn't reject, with the lowest rank first. Offers of equal
// rank keep their order. The policy is asked once about each offer.
pub fn best_first(offers: [Offer], policy: readonly fn(Offer) -> Int?) -> List<Offer> {
  claim every offer in result { offers.has(offer) and policy(offer) is not none }
  claim every offer in offers { policy(offer) is none or result.has(offer) }
  claim every at in 0..result.size {
    every before in 0..at {
      policy(result[before]) is some(earlier)
        and policy(result[at]) is some(later)
        and earlier <= later
    }
  }

  var ranked = offers.filter_map(offer => some(RankedOffer { rank: try policy(offer), offer }))
  ranked.sort_by(each => each.rank)
  ranked.map(each => each.offer)
}

data RankedOffer { rank: Int, offer: Offer }
