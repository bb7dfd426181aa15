// A cellar on one day. Its stock is priced a batch at a time, as it's needed, so that the quotes
// stay in the processor's cache.
import parallel
import time { Date }
import ./cases { Case, calendar_day }
import ./ledger { Place }
import ./picking
import ./prices { Prices }
import ./requests { Requests }
import ./stock { Stock }
import ./tariff { Tariff }

pub data Cellar { stock: Stock, tariff: Tariff, day: Date }

// Prices taking each of these cases out of the cellar.
pub fn Cellar.price(self, take cases: List<Case>) -> Prices {
  Prices.new(cases, @tariff, calendar_day(@day))
}

pub data Owners { from: Size, to: Size }

// Divides the first owners into runs that hold at most `batch_cases`. One who holds more gets a
// run to themselves.
pub fn Cellar.owner_batches(self, owner_count: Size, batch_cases: Size) -> List<Owners> {
  var batches = List<Owners>(), size = 0
  for owner in 0..owner_count {
    held = @stock.count_of(owner)
    size += held
    if size <= batch_cases and edit batches.last() is some(batch) {
      batch.to = owner + 1
    } else {
      batches.push(Owners { from: owner, to: owner + 1 })
      size = held
    }
  }

  batches
}

data Span { start: u32 = 0, size: u32 = 0 }

// The cases picked for each request.
pub type Picks { places: List<Place>, by_turn: List<Span>, pub readonly is_any_short: Bool }

pub fn Picks.of(self, turn: Size) -> [Place] {
  span = @by_turn[turn]
  @places[span.start..][..span.size]
}

data Filled { turn: Size, size: u32, is_short: Bool }
data BatchPicks { filled: List<Filled> = [], places: List<Place> = [] }

// The stock's catalog has to have begun as that of the requests.
pub fn Cellar.pick(self, requests: Requests, batch_cases: Size = 512) -> Picks {
  // Two owners never compete for a case, so each batch is picked by itself.
  batches = parallel.map(
    @owner_batches(requests.catalog.owners.count(), batch_cases),
    owners => @pick_for(owners, requests),
  )
  var picks = Picks {
    places: [],
    by_turn: List.filled(requests.size, Span {}),
    is_any_short: false,
  }

  picks.places.reserve_exact(batches.sum(batch => batch.places.size))
  for batch in batches {
    var start = u32(picks.places.size)
    for filled in batch.filled {
      picks.by_turn[filled.turn] = Span { start, size: filled.size }
      picks.is_any_short |= filled.is_short
      start += filled.size
    }

    picks.places.extend(batch.places)
  }

  picks
}

fn Cellar.pick_for(self, owners: Owners, requests: Requests) -> BatchPicks {
  asked = requests.of_owners(owners.from, owners.to)
  prices = @price(@stock.cases_of(owners.from, owners.to))
  var batch = BatchPicks {}
  for at, offers in picking.pick(prices, asked) {
    is_short = offers.size < asked[at].cases
    batch.filled.push(Filled { turn: asked[at].turn, size: u32(offers.size), is_short })
    for offer in offers { batch.places.push(prices.cases[offer.case].place) }
  }

  batch
}
