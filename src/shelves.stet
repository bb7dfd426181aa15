// Hands out cases to orders in two rounds, and in turn within each. A shelf lists the cases that
// would suit an order, and a case may be on several shelves.
import ./units { Sgd }

pub data Offer { case: Size, cost: Sgd }

pub type Shelf { pub readonly offers: List<Offer> }
  claim every later in 0..@offers.size {
    every earlier in 0..later { @offers[earlier].cost <= @offers[later].cost }
  }

// Offers that cost the same stay in the order given.
pub fn Shelf.new(take offers: List<Offer>) -> Shelf {
  claim every offer in result.offers { (old offers).has(offer) }
  claim every offer in old offers { result.offers.has(offer) }

  offers.sort_by_int(offer => offer.cost.units)
  Shelf { offers }
}

pub type Round = first | second
pub data Order { shelf: Size, count: Size, round: Round }

pub spec fn has_no_repeats(picks: [List<Offer>]) -> Bool {
  every a in 0..picks.size {
    every b in 0..picks.size {
      every i in 0..picks[a].size {
        every j in 0..picks[b].size {
          if picks[a][i].case == picks[b][j].case { a == b and i == j }
        }
      }
    }
  }
}

// When an order is filled, counting a step for each turn of each round. `rounds` has every order's.
pub spec fn step_of(turn: Int, rounds: [Round]) -> Int {
  first_step(rounds.get(turn) else :second, rounds.size) + turn
}

pub spec fn first_step(round: Round, turns: Int) -> Int {
  if round is :first { 0 } else { turns }
}

pub spec fn rounds_of(orders: [Order]) -> [Round] { orders.map(order => order.round) }

// An order got this case in one of the first `steps`.
pub spec fn is_picked(case: Int, picks: [List<Offer>], rounds: [Round], steps: Int) -> Bool {
  any turn in 0..picks.size {
    step_of(turn, rounds) < steps and any pick in picks[turn] { pick.case == case }
  }
}

// The order at `turn` has no complaint about this offer: either the case was picked by then, or the
// order was filled with cases that cost no more.
pub spec fn is_not_passed_over(
  offer: Offer,
  picks: [List<Offer>],
  rounds: [Round],
  turn: Int,
  count: Int,
) -> Bool {
  if not 0 <= turn < picks.size { return false }
  is_picked(offer.case, picks, rounds, step_of(turn, rounds) + 1)
    or (picks[turn].size == count and every pick in picks[turn] { pick.cost <= offer.cost })
}

// Returns the picks for each order, cheapest first. Cases are numbered below `case_count`.
pub fn hand_out(shelves: [Shelf], orders: [Order], case_count: Size) -> List<List<Offer>> {
  claim result.size == orders.size
  claim has_no_repeats(result)
  claim every turn, order in orders { result[turn].size <= order.count }
  claim every turn, order in orders {
    every pick in result[turn] { shelves[order.shelf].offers.has(pick) }
  }

  claim every turn, order in orders {
    every offer in shelves[order.shelf].offers {
      is_not_passed_over(offer, result, rounds_of(orders), turn, order.count)
    }
  }

  var handout = Handout {
    picks: List.filled(orders.size, List<Offer>()),
    is_taken: List.filled(case_count, false),
    positions: List.filled(shelves.size, Size(0)),
  }

  handout.fill_round(:first, shelves, orders)
  handout.fill_round(:second, shelves, orders)
  handout.picks
}

data Handout {
  picks: List<List<Offer>>,  // By order.
  is_taken: List<Bool>,      // By case.
  positions: List<Size>,     // By shelf, so that each is read once, however many orders use it.
}

fn Handout.fill_round(edit self, round: Round, shelves: [Shelf], orders: [Order]) {
  proved require @is_fair_after(first_step(round, orders.size), shelves, orders)
  claim @is_fair_after(first_step(round, orders.size) + orders.size, shelves, orders)

  for turn, order in orders {
    invariant @is_fair_after(first_step(round, orders.size) + turn, shelves, orders)

    if order.round != round { continue }
    shelf = shelves[order.shelf]
    @picks[turn] = take_cheapest(shelf, order.count, edit @positions[order.shelf], edit @is_taken)
  }
}

// Just the orders of the first `steps` have been filled, each with the cheapest cases that were
// left.
spec fn Handout.is_fair_after(self, steps: Int, shelves: [Shelf], orders: [Order]) -> Bool {
  rounds = rounds_of(orders)
  @picks.size == orders.size
    and @positions.size == shelves.size
    and (every at, shelf in shelves { is_taken_before(shelf, @positions[at], @is_taken) })
    and (every turn, given in @picks {
      every pick in given {
        step_of(turn, rounds) < steps and is_marked(@is_taken, pick.case)
      }
    })
    and (every case in 0..@is_taken.size {
      if @is_taken[case] { is_picked(case, @picks, rounds, steps) }
    })
    and has_no_repeats(@picks)
    and every turn, order in orders {
      if step_of(turn, rounds) < steps {
        order.shelf < shelves.size
          and @picks[turn].size <= order.count
          and (every pick in @picks[turn] { shelves[order.shelf].offers.has(pick) })
          and every offer in shelves[order.shelf].offers {
            is_not_passed_over(offer, @picks, rounds, turn, order.count)
          }
      }
    }
}

spec fn is_marked(is_taken: [Bool], case: Int) -> Bool {
  0 <= case < is_taken.size and is_taken[case]
}

spec fn is_taken_before(shelf: Shelf, position: Int, is_taken: [Bool]) -> Bool {
  position <= shelf.offers.size
    and every at in 0..position { is_marked(is_taken, shelf.offers[at].case) }
}

// The picks are different cases, and are just the ones that were free before and are taken now.
spec fn are_newly_taken(picks: [Offer], before: [Bool], now: [Bool]) -> Bool {
  before.size == now.size
    and (every pick in picks { is_marked(now, pick.case) and not before[pick.case] })
    and (every case in 0..now.size {
      now[case] == before[case] or any pick in picks { pick.case == case }
    })
    and every j in 0..picks.size {
      every i in 0..j { picks[i].case != picks[j].case }
    }
}

fn take_cheapest(
  shelf: Shelf,
  count: Size,
  edit position: Size,
  edit is_taken: [Bool],
) -> List<Offer> {
  proved require is_taken_before(shelf, position, is_taken)
  claim is_taken_before(shelf, position, is_taken)
  claim result.size == count or (result.size < count and position == shelf.offers.size)
  claim every pick in result {
    any at in 0..position { shelf.offers[at] == pick }
  }

  claim are_newly_taken(result, old is_taken, is_taken)

  var picks = List<Offer>()
  while picks.size < count and position < shelf.offers.size {
    offer = shelf.offers[position]
    if not is_taken[offer.case] {
      is_taken[offer.case] = true
      picks.push(offer)
    }

    position += 1
  }

  picks
}
