import ./samples { offer_from }

const preferences = Preferences { servers: ["alpha", "beta"], versions: ["2.0", "1.0"] }

test "the server matters more than the version, and what isn't listed comes last" {
  in_order = ["alpha", "beta", "stranger"].flat_map(server => {
    ["2.0", "1.0", "0.1"].map(version => offer_from(server, version))
  })

  expect best_first(in_order.reversed(), offer => preferences.rank(offer)) == in_order
}

test "with no preferences, offers stay in the order that they arrived" {
  offers = [offer_from("beta"), offer_from("gamma", "2.0"), offer_from("alpha")]
  expect best_first(offers, offer => Preferences {}.rank(offer)) == offers
}

test "a name that's listed twice counts where it's first listed" {
  repeated = Preferences { servers: ["alpha", "beta", "alpha"] }
  expect repeated.rank(offer_from("alpha")) < repeated.rank(offer_from("beta"))
}

test "there's nothing to rank when there are no offers" { expect best_first([], _ => 0).is_empty() }

test "a policy that never ranks an offer the same is asked once about each" {
  for rank in [3, 2, 1] { Ranks.next.answer_next(rank) }
  offers = ["alpha", "beta", "gamma"].map(server => offer_from(server))
  expect best_first(offers, offer => Ranks.next(offer)) == offers.reversed()
  expect Ranks.next.calls.map(call => call.args.offer) == offers
}

port Ranks {
  next(offer: Offer) readonly -> Int
}

// The ends of Int's range would catch a comparison that subtracts.
const ranks = [Int.min_value(), -1, 0, 1, Int.max_value()]

// A position in `ranks`, or none for an offer that's rejected.
type RankChoice = Int where 0 <= it < 5

test "ranking agrees with listing the offers of each rank in turn" (choices: List<RankChoice?>) {
  offers = List.filled_by(choices.size, at => offer_from("{at}"))

  var expected = List<Offer>()
  for wanted in 0..ranks.size {
    for at, choice in choices {
      if choice is some(chosen) and chosen == wanted { expected.push(offers[at]) }
    }
  }

  expect best_first(offers, offer => ranks[try choices[try offers.find(offer)]]) == expected
}
