// Chooses the cases that fill owners' requests.
import ./cases { Case }
import ./prices { Prices }
import ./requests { Request }
import ./shelves { Offer, Order, Round, Shelf, hand_out, has_no_repeats, is_not_passed_over }
import ./stock { Stock }
import ./vintages { VintageCode, no_vintage }

// Owners have to match exactly, since two accounts may differ only by a capital letter.
pub spec fn matches(stock: Stock, case: Case, request: Request) -> Bool {
  case.owner == request.owner
    and case.wine_key == request.wine_key
    and (request.vintage == no_vintage or case.vintage == request.vintage)
    and (request.bottles is none or case.bottles == request.bottles)
    and (request.id is none or request.id?.text == stock.id_text(case))
}

const few_cases = 4

// Returns the picks for each request, cheapest first. Those that name a case choose first, and
// otherwise the earlier ones do.
pub fn pick(stock: Stock, prices: Prices, requests: [Request]) -> List<List<Offer>> {
  claim result.size == requests.size
  claim has_no_repeats(result)
  claim every turn, request in requests { result[turn].size <= request.cases }
  claim every turn, request in requests {
    every picked in result[turn] { is_offer_for(stock, prices, request, picked) }
  }

  claim every turn, request in requests {
    every offer: Offer {
      if is_offer_for(stock, prices, request, offer) {
        is_not_passed_over(offer, result, rounds(requests), turn, request.cases)
      }
    }
  }

  // Nobody gets someone else's wine, and none leaves bond for Singapore at an unknown strength.
  claim every turn, request in requests {
    every picked in result[turn] {
      prices.cases[picked.case].owner == request.owner
        and (request.route is :export or prices.cases[picked.case].abv is not none)
    }
  }

  candidates = Candidates.find(stock, prices.cases, requests)
  var shelves = List<Shelf>(), shelf_numbers = Map<Request, Size>(), orders = List<Order>()
  shelves.reserve(requests.size)
  orders.reserve(requests.size)
  for turn, request in requests {
    invariant orders.size == turn
    invariant every one, shelf in shelf_numbers {
      shelf < shelves.size and is_shelf_for(stock, prices, one, shelves[shelf].offers)
    }

    invariant every done, order in orders {
      order.count == requests[done].cases
        and order.round == round_of(requests[done])
        and order.shelf < shelves.size
        and is_shelf_for(stock, prices, requests[done], shelves[order.shelf].offers)
    }

    // Requests that differ only in their turn and number of cases share a shelf, unless it's
    // quicker to stock another than to look for it.
    held = candidates.of(request)
    shelf = if held.size <= few_cases {
      shelves.size
    } else {
      shelf_numbers.get_or_insert(Request { ..request, turn: 0, cases: 1 }, shelves.size)
    }

    if shelf == shelves.size { shelves.push(stock_shelf(stock, prices, request, held)) }
    orders.push(Order { shelf, count: request.cases, round: round_of(request) })
  }

  hand_out(shelves, orders, prices.cases.size)
}

// A request that names its case mustn't lose it to one that would take any.
fn round_of(request: Request) -> Round {
  if request.id is none { :second } else { :first }
}

pub spec fn rounds(requests: [Request]) -> [Round] {
  requests.map(request => if request.id is not none { Round.first } else { :second })
}

// The offer is of a matching case that has a quote, at that quote's total.
pub spec fn is_offer_for(stock: Stock, prices: Prices, request: Request, offer: Offer) -> Bool {
  offer.case < prices.cases.size
    and matches(stock, prices.cases[offer.case], request)
    and prices.total(offer.case, request.route) == offer.cost
}

spec fn is_shelf_for(stock: Stock, prices: Prices, request: Request, offers: [Offer]) -> Bool {
  every offer: Offer {
    offers.has(offer) == is_offer_for(stock, prices, request, offer)
  }
}

// The cases that each request has to consider: the one with its id, or else those of its holding.
data Candidates { by_id: Map<Text, List<Size>>, by_holding: Map<Holding, List<Size>> }

fn Candidates.find(stock: Stock, cases: [Case], requests: [Request]) -> Candidates {
  Candidates {
    by_id: find_named(stock, cases, requests),
    by_holding: find_holdings(cases, requests),
  }
}

fn Candidates.of(self, request: Request) -> [Size] {
  match request.id {
    some(id) => @by_id.get(id.text) else panic("each id was looked for")
    none => @by_holding.get(holding_asked_for(request)) else panic("each holding was looked for")
  }
}

// One owner's cases of one wine, or just those that have a certain vintage or certain bottles.
data Holding { owner: u32, wine_key: u32, vintage: VintageCode, bottles: u32? }

fn holding_asked_for(request: Request) -> Holding {
  Holding {
    owner: request.owner,
    wine_key: request.wine_key,
    vintage: request.vintage,
    bottles: request.bottles,
  }
}

fn Holding.has(self, case: Case) -> Bool {
  @owner == case.owner
    and @wine_key == case.wine_key
    and (@vintage == no_vintage or @vintage == case.vintage)
    and (@bottles is none or @bottles == case.bottles)
}

// The holdings that a case is in. If it has no vintage, the last two repeat the first two.
fn holdings_of(case: Case) -> [Holding; 4] {
  widest = Holding {
    owner: case.owner,
    wine_key: case.wine_key,
    vintage: no_vintage,
    bottles: none,
  }

  [
    widest,
    Holding { ..widest, bottles: case.bottles },
    Holding { ..widest, vintage: case.vintage },
    Holding { ..widest, vintage: case.vintage, bottles: case.bottles },
  ]
}

// `held` lists just the cases of this holding that come before `end`.
spec fn lists_holding(cases: [Case], end: Int, holding: Holding, held: [Size]) -> Bool {
  every at: Size {
    held.has(at) == (at < min(end, cases.size) and holdings_of(cases[at]).has(holding))
  }
}

// Finds the cases in each holding that a request names.
fn find_holdings(cases: [Case], requests: [Request]) -> Map<Holding, List<Size>> {
  claim every holding, held in result { lists_holding(cases, cases.size, holding, held) }

  var holdings = Map<Holding, List<Size>>()
  holdings.reserve(requests.size)
  for request in requests { holdings[holding_asked_for(request)] = [] }

  for at, case in cases {
    invariant every holding, held in holdings { lists_holding(cases, at, holding, held) }

    own = holdings_of(case)
    for done, own_holding in own {
      invariant every holding, held in holdings {
        lists_holding(cases, at + Int(own[..done].has(holding)), holding, held)
      }

      if edit holdings.get(own_holding) is some(held) and held.last() != at { held.push(at) }
    }
  }

  holdings
}

// Finds the case, if there is one, that has each id that a request names.
fn find_named(stock: Stock, cases: [Case], requests: [Request]) -> Map<Text, List<Size>> {
  claim every id, held in result { lists_id(stock, cases, id, held) }

  var named = Map<Text, List<Size>>()
  for request in requests {
    if request.id is some(id) { named[id.text] = [] }
  }

  if named.is_empty() { return named }
  for at, case in cases {
    invariant every id, held in named { lists_id(stock, cases[..at], id, held) }

    if edit named.get(stock.id_text(case)) is some(held) { held.push(at) }
  }

  named
}

// `held` lists just the cases that have this id.
spec fn lists_id(stock: Stock, cases: [Case], id: Str, held: [Size]) -> Bool {
  every at: Size {
    held.has(at) == (at < cases.size and stock.id_text(cases[at]) == id)
  }
}

// A case that was found by its id still has to suit the request's other cells.
fn stock_shelf(stock: Stock, prices: Prices, request: Request, held: [Size]) -> Shelf {
  proved require every at, case in prices.cases {
    matches(stock, case, request) == (held.has(at) and holding_asked_for(request).has(case))
  }

  claim is_shelf_for(stock, prices, request, result.offers)

  holding = holding_asked_for(request)
  var offers = List<Offer>()
  for done, at in held {
    invariant every offer: Offer {
      offers.has(offer)
        == (held[..done].has(offer.case) and is_offer_for(stock, prices, request, offer))
    }

    if holding.has(prices.cases[at]) and prices.total(at, request.route) is some(cost) {
      offers.push(Offer { case: at, cost })
    }
  }

  Shelf.new(offers)
}
