// A cellar on one day. Its stock is priced a batch at a time, as it's needed, so that the quotes
// stay in the processor's cache.
import parallel
import time { Date }
import ./plan { Owners, Plan, Seat, are_runs_up_to }
import ./cases { Case, calendar_day }
import ./ledger { Place }
import ./picking
import ./prices { Prices }
import ./requests { Request, Requests }
import ./stock { Stock }
import ./tariff { Tariff }

pub data Cellar { stock: Stock, tariff: Tariff, day: Date }

// Prices taking each of these cases out of the cellar.
pub fn Cellar.price(self, take cases: List<Case>) -> Prices {
  Prices.new(cases, @tariff, calendar_day(@day))
}

// Divides the first owners into runs that hold at most `batch_cases`. One who holds more gets a
// run to themselves.
pub fn Cellar.owner_batches(self, owner_count: Size, batch_cases: Size) -> List<Owners> {
  claim are_runs_up_to(result, owner_count)

  var batches = List<Owners>(), size = 0
  for owner in 0..owner_count {
    invariant are_runs_up_to(batches, owner)

    held = @stock.count_of(owner)
    size += held
    if size <= batch_cases and edit batches.last() is some(batch) {
      batch.to = owner + 1
    } else {
      batches.push(Owners { from: owner, to: owner + 1 })
      size = held
    }
  }

  batches
}

// The cases picked for each request.
pub type Picks { batches: List<BatchPicks>, seats: List<Seat> }

pub fn Picks.of(self, turn: Size) -> [Place] {
  seat = @seats[turn]
  @batches[seat.batch].of(seat.at)
}

pub fn Picks.is_any_short(self) -> Bool { @batches.any(batch => batch.is_any_short) }

data Span { start: u32, end: u32 }
data BatchPicks { places: List<Place> = [], spans: List<Span> = [], is_any_short: Bool = false }

fn BatchPicks.of(self, at: Size) -> [Place] { @places[@spans[at].start..@spans[at].end] }

// The stock's catalog has to have begun as that of the requests.
pub fn Cellar.pick(self, requests: Requests, batch_cases: Size = 512) -> Picks {
  // Two owners never compete for a case, so each batch is picked by itself.
  planned = Plan.new(@owner_batches(requests.catalog.owners.count(), batch_cases), requests.owners)
  batches = parallel.filled_by(
    planned.owners.size,
    batch => @pick_for(planned.owners[batch], requests.with_turns(planned.turns[batch])),
  )
  Picks { batches, seats: planned.seats }
}

fn Cellar.pick_for(self, owners: Owners, asked: [Request]) -> BatchPicks {
  prices = @price(@stock.cases_of(owners.from, owners.to))
  var batch = BatchPicks {}
  for at, offers in picking.pick(prices, asked) {
    start = u32(batch.places.size)
    for offer in offers { batch.places.push(prices.cases[offer.case].place) }
    batch.spans.push(Span { start, end: u32(batch.places.size) })
    batch.is_any_short |= offers.size < asked[at].cases
  }

  batch
}
