// A cellar on one day. Its stock is priced a batch at a time, as it's needed, so that the quotes
// stay in the processor's cache.
import parallel
import time { Date }
import ./plan { Owners, Plan, Seat, are_runs_up_to }
import ./cases { Case, calendar_day }
import ./ledger { Place }
import ./picking
import ./prices { Prices }
import ./requests { Request, Requests, are_rising }
import ./rules
import ./shelves { Offer }
import ./stock { Stock }
import ./tariff { Tariff }

part proofs/cellar

pub data Cellar { stock: Stock, tariff: Tariff, day: Date }

// Prices taking each of these cases out of the cellar.
pub fn Cellar.price(self, take cases: List<Case>) -> Prices {
  claim result.cases == old cases and @has_priced(result)

  Prices.new(cases, @tariff, calendar_day(@day))
}

pub spec fn Cellar.has_priced(self, prices: Prices) -> Bool {
  prices.tariff == @tariff and prices.day == calendar_day(@day)
}

// Divides the first owners into runs that hold at most `batch_cases`. One who holds more gets a
// run to themselves.
pub fn Cellar.owner_batches(self, owner_count: Size, batch_cases: Size) -> List<Owners> {
  claim are_runs_up_to(result, owner_count)

  var batches = List<Owners>(), size = 0
  for owner in 0..owner_count {
    invariant are_runs_up_to(batches, owner)

    held = @stock.count_of(owner)
    size += held
    if size <= batch_cases and edit batches.last() is some(batch) {
      batch.to = owner + 1
    } else {
      batches.push(Owners { from: owner, to: owner + 1 })
      size = held
    }
  }

  batches
}

// The cases picked for each request.
pub type Picks { batches: List<BatchPicks>, seats: List<Seat> }

data Span { start: u32, end: u32 }
data BatchPicks { places: List<Place> = [], spans: List<Span> = [], is_any_short: Bool = false }

pub fn Picks.of(self, turn: Size) -> [Place] {
  claim result == @given(turn)

  seat = @seats[turn]
  batch = @batches[seat.batch]
  batch.places[batch.spans[seat.at].start..batch.spans[seat.at].end]
}

pub fn Picks.is_any_short(self) -> Bool { @batches.any(batch => batch.is_any_short) }

// What `of` returns, or nothing where that would panic.
pub spec fn Picks.given(self, turn: Int) -> [Place] {
  seat = @seats.get(turn) else return []
  batch = @batches.get(seat.batch) else return []
  batch.given(seat.at)
}

spec fn BatchPicks.given(self, at: Int) -> [Place] {
  opaque

  span = @spans.get(at) else return []
  if span.start <= span.end <= @places.size { @places[span.start..span.end] } else { [] }
}

// The cents that the request would pay for the case at this place. It's none unless the request's
// owner holds that case, and it matches, and it has a quote on the request's route.
pub spec fn Cellar.cost(self, place: Place, request: Request) -> Int? {
  opaque

  claim if result is not none { @stock.holds(place, request.owner) }

  case = try @stock.case_at(place, request.owner)
  (charges, day) = (@tariff.charges(request.route), calendar_day(@day))
  if not picking.matches(@stock, case, request) { return none }
  if rules.refusal(case, request.route, charges, day) is not none { return none }
  rules.total(case, charges, day, charges.size)
}

// The request may be given these cases.
pub spec fn Cellar.may_give(self, request: Request, given: [Place]) -> Bool {
  given.size <= request.cases and every place in given { @cost(place, request) is not none }
}

// The case at `other` suits the request, which was given too few or a dearer one.
spec fn Cellar.would_prefer(self, request: Request, given: [Place], other: Place) -> Bool {
  cost = @cost(other, request) else return false
  given.size < request.cases
    or any place in given { @cost(place, request) is some(paid) and paid > cost }
}

pub fn Cellar.pick(self, requests: Requests, batch_cases: Size = 512) -> Picks {
  // Cases are matched by number, so a request's numbers have to mean the same names in the stock.
  proved require @stock.catalog.extends(requests.catalog)
  claim @are_suitable(requests, result)
  claim result.has_no_repeats()
  claim @are_cheapest(requests, result)
  claim result.is_any_short() == any turn in 0..requests.size() {
    requests.at(turn) is some(request) and result.given(turn).size < request.cases
  }

  // Nobody gets wine that someone else holds, and none leaves for Singapore at an unknown strength.
  claim every turn, asker in requests.owners {
    every place in result.given(turn) {
      (every owner: u32 { @stock.holds(place, owner) == (owner == asker) })
        and (requests.at(turn)?.route == :export or @stock.case_at(place, asker)?.abv is not none)
    }
  }

  // Nobody who sends for one case is given another.
  claim every turn in 0..requests.size() {
    if requests.at(turn) is some(request) and request.id is some(id) {
      every place in result.given(turn) {
        @stock.case_at(place, request.owner) is some(case) and @stock.id_text(case) == id.text
      }
    }
  }

  // Nor do they go without it for the sake of a request that would have taken any.
  claim every turn in 0..requests.size() {
    every other in 0..requests.size() {
      if requests.at(turn) is some(named)
          and named.id is not none
          and result.given(turn).is_empty()
          and requests.at(other) is some(rival)
          and rival.id is none {
        every place in result.given(other) { @cost(place, named) is none }
      }
    }
  }

  // Two owners never compete for a case, so each batch is picked by itself.
  planned = Plan.new(@owner_batches(requests.catalog.owners.count(), batch_cases), requests.owners)
  batches = parallel.filled_by(
    planned.owners.size,
    batch => @pick_for(planned.owners[batch], requests, planned.turns[batch]),
  )
  spec whole_plan = planned
  picks = Picks { batches, seats: planned.seats }
  proof batches_make_a_run(self, requests, whole_plan, picks)
  picks
}

// Each request gets only its owner's matching cases that have quotes, and no more than it asked
// for.
pub spec fn Cellar.are_suitable(self, requests: Requests, picks: Picks) -> Bool {
  every turn in 0..requests.size() {
    requests.at(turn) is some(request) and @may_give(request, picks.given(turn))
  }
}

spec fn Picks.has_no_repeats(self) -> Bool {
  every a in 0..@seats.size {
    every b in 0..@seats.size { share_nothing(@given(a), @given(b), is_one_list: a == b) }
  }
}

spec fn share_nothing(left: [Place], right: [Place], is_one_list: Bool) -> Bool {
  every i, one in left {
    every j, other in right { one != other or (is_one_list and i == j) }
  }
}

// Any case in the whole stock that a request would prefer has been picked once it has chosen.
spec fn Cellar.are_cheapest(self, requests: Requests, picks: Picks) -> Bool {
  every turn in 0..requests.size() {
    every other: Place {
      if requests.at(turn) is some(request) and @would_prefer(request, picks.given(turn), other) {
        any earlier in 0..requests.size() {
          requests.at(earlier) is some(rival)
            and rival.chooses_no_later_than(request)
            and picks.given(earlier).has(other)
        }
      }
    }
  }
}

// The same rules, for the requests that have these turns.
spec fn Cellar.is_fair_batch(self, requests: Requests, turns: [u32], batch: BatchPicks) -> Bool {
  (every at, turn in turns {
    requests.at(turn) is some(request) and @may_give(request, batch.given(at))
  })
    and (every a in 0..turns.size {
      every b in 0..turns.size {
        share_nothing(batch.given(a), batch.given(b), is_one_list: a == b)
      }
    })
    and (every at, turn in turns {
      every other: Place {
        if requests.at(turn) is some(request) and @would_prefer(request, batch.given(at), other) {
          any earlier in 0..turns.size {
            requests.at(turns[earlier]) is some(rival)
              and rival.chooses_no_later_than(request)
              and batch.given(earlier).has(other)
          }
        }
      }
    })
    and batch.is_any_short == any at, turn in turns {
      requests.at(turn) is some(request) and batch.given(at).size < request.cases
    }
}

fn Cellar.pick_for(self, owners: Owners, requests: Requests, turns: [u32]) -> BatchPicks {
  proved require are_rising(turns)
  proved require every turn in turns {
    requests.owners.get(turn) is some(owner) and owners.has(owner)
  }

  claim @is_fair_batch(requests, turns, result)

  asked = requests.with_turns(turns)
  prices = @price(@stock.cases_of(owners.from, owners.to))
  picked = picking.pick(@stock, prices, asked)
  batch = BatchPicks.new(prices.cases, asked, picked)
  prove every at, request in asked { @may_give(request, batch.given(at)) }
  prove every at, request in asked {
    every other: Place {
      if @would_prefer(request, batch.given(at), other) {
        any earlier, rival in asked {
          rival.chooses_no_later_than(request) and batch.given(earlier).has(other)
        }
      }
    }
  } by {
    preferred_is_picked(self, owners, prices, asked, picked, batch, at, other)
  }

  batch
}

fn BatchPicks.new(priced: [Case], asked: [Request], picked: [List<Offer>]) -> BatchPicks {
  require asked.size == picked.size
  claim result.lists(priced, picked)
  claim result.is_any_short == any at, offers in picked { offers.size < asked[at].cases }

  var batch = BatchPicks {}
  for at, offers in picked {
    invariant batch.spans.size == at and batch.lists(priced, picked[..at])
    invariant every span in batch.spans { span.end <= batch.places.size }

    start = u32(batch.places.size)
    for offer in offers { batch.places.push(priced[offer.case].place) }
    batch.spans.push(Span { start, end: u32(batch.places.size) })
    batch.is_any_short |= offers.size < asked[at].cases
  }

  batch
}

// Each request is given the places of the cases that were picked for it.
spec fn BatchPicks.lists(self, priced: [Case], picked: [List<Offer>]) -> Bool {
  every at, offers in picked {
    @given(at).size == offers.size
      and every nth, offer in offers { priced.get(offer.case)?.place == @given(at)[nth] }
  }
}
