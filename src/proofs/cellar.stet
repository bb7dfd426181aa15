part of cellar

// A case that suits a request is among those that were priced, so picking's claims cover it.
proof fn preferred_is_picked(
  cellar: Cellar,
  owners: Owners,
  prices: Prices,
  asked: [Request],
  picked: [List<Offer>],
  batch: BatchPicks,
  at: Int,
  other: Place,
) {
  require cellar.has_priced(prices), cellar.stock.is_listing(prices.cases, owners.from, owners.to)
  require asked.size == picked.size, 0 <= at < picked.size
  require every later, request in asked {
    every earlier in 0..later { asked[earlier].turn < request.turn }
  }

  require owners.has(asked[at].owner), batch.lists(prices.cases, picked)
  require every offer in picked[at] { picking.is_offer_for(cellar.stock, prices, asked[at], offer) }
  require every offer: Offer {
    if picking.is_offer_for(cellar.stock, prices, asked[at], offer) {
      shelves.is_not_passed_over(offer, picked, picking.rounds(asked), at, asked[at].cases)
    }
  }

  require cellar.would_prefer(asked[at], batch.given(at), other)
  claim any earlier, rival in asked {
    rival.chooses_no_later_than(asked[at]) and batch.given(earlier).has(other)
  }

  prove every nth, offer in picked[at] {
    cellar.cost(batch.given(at)[nth], asked[at]) == offer.cost.units
  }

  found = prices.cases.find_where(case => case.place == other and case.owner == asked[at].owner)
  if found is some(case) and prices.total(case, asked[at].route) is some(cost) {
    prove shelves.is_not_passed_over(
      Offer { case, cost },
      picked,
      picking.rounds(asked),
      at,
      asked[at].cases,
    )
  }
}

proof fn batches_make_a_run(cellar: Cellar, requests: Requests, planned: Plan, picks: Picks) {
  require planned.is_for(requests.owners)
  require picks.seats == planned.seats, picks.batches.size == planned.turns.size
  require every number, batch in picks.batches {
    cellar.is_fair_batch(requests, planned.turns[number], batch)
  }

  claim cellar.are_suitable(requests, picks)
  claim picks.has_no_repeats()
  claim cellar.are_cheapest(requests, picks)
  claim picks.is_any_short() == any turn in 0..requests.size() {
    requests.at(turn) is some(request) and picks.given(turn).size < request.cases
  }

  prove every turn, seat in picks.seats {
    planned.turns[seat.batch][seat.at] == turn
      and picks.given(turn) == picks.batches[seat.batch].given(seat.at)
  }

  prove every number, turns in planned.turns {
    every at, turn in turns { picks.given(turn) == picks.batches[number].given(at) }
  }

  prove cellar.are_suitable(requests, picks)
  prove every turn, asker in requests.owners {
    every place in picks.given(turn) { cellar.stock.holds(place, asker) }
  }
}
