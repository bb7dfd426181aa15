// Hands out cases to orders in turn, beginning with those that go first. A shelf lists the cases
// that would suit an order, and a case may be on several shelves.
import ./units { Sgd }

pub data Offer { case: Size, cost: Sgd }

pub type Shelf { pub readonly offers: List<Offer> }
  claim every later in 0..@offers.size {
    every earlier in 0..later { @offers[earlier].cost <= @offers[later].cost }
  }

// Offers that cost the same stay in the order given.
pub fn Shelf.new(take offers: List<Offer>) -> Shelf {
  claim every offer in result.offers { (old offers).has(offer) }
  claim every offer in old offers { result.offers.has(offer) }

  offers.sort_by_int(offer => offer.cost.units)
  Shelf { offers }
}

pub data Order { shelf: Size, count: Size }

pub spec fn has_no_repeats(picks: [List<Offer>]) -> Bool {
  every a in 0..picks.size {
    every b in 0..picks.size {
      every i in 0..picks[a].size {
        every j in 0..picks[b].size {
          if picks[a][i].case == picks[b][j].case { a == b and i == j }
        }
      }
    }
  }
}

// When an order is filled. The orders are gone through twice, and the first round is only for those
// that go first.
pub spec fn step_of(turn: Int, goes_first: [Bool]) -> Int {
  if goes_first.get(turn) == true { turn } else { goes_first.size + turn }
}

// An order got this case in one of the first `steps`.
pub spec fn is_picked(case: Int, picks: [List<Offer>], goes_first: [Bool], steps: Int) -> Bool {
  any turn in 0..picks.size {
    step_of(turn, goes_first) < steps and any pick in picks[turn] { pick.case == case }
  }
}

// The order at `turn` has no complaint about this offer: either the case was picked by then, or the
// order was filled with cases that cost no more.
pub spec fn is_not_passed_over(
  offer: Offer,
  picks: [List<Offer>],
  goes_first: [Bool],
  turn: Int,
  count: Int,
) -> Bool {
  if not 0 <= turn < picks.size { return false }
  is_picked(offer.case, picks, goes_first, step_of(turn, goes_first) + 1)
    or (picks[turn].size == count and every pick in picks[turn] { pick.cost <= offer.cost })
}

// Returns the picks for each order, cheapest first. Cases are numbered below `case_count`.
pub fn hand_out(
  shelves: [Shelf],
  orders: [Order],
  goes_first: [Bool],
  case_count: Size,
) -> List<List<Offer>> {
  require goes_first.size == orders.size
  claim result.size == orders.size
  claim has_no_repeats(result)
  claim every turn, order in orders { result[turn].size <= order.count }
  claim every turn, order in orders {
    every pick in result[turn] { shelves[order.shelf].offers.has(pick) }
  }

  claim every turn, order in orders {
    every offer in shelves[order.shelf].offers {
      is_not_passed_over(offer, result, goes_first, turn, order.count)
    }
  }

  var picks = List.filled(orders.size, List<Offer>()), is_taken = List.filled(case_count, false)

  // Each shelf is read once, however many orders use it.
  var positions = List.filled(shelves.size, Size(0))
  for step in 0..2 * orders.size {
    invariant picks.size == orders.size
      and positions.size == shelves.size
      and is_taken.size == case_count
    invariant every at, each_shelf in shelves {
      is_taken_before(each_shelf, positions[at], is_taken)
    }

    invariant every done, given in picks {
      every pick in given {
        step_of(done, goes_first) < step and is_marked(is_taken, pick.case)
      }
    }

    invariant every case in 0..case_count {
      if is_taken[case] { is_picked(case, picks, goes_first, step) }
    }

    invariant has_no_repeats(picks)
    invariant every done in 0..orders.size {
      if step_of(done, goes_first) < step {
        every offer in shelves[orders[done].shelf].offers {
          is_not_passed_over(offer, picks, goes_first, done, orders[done].count)
        }
      }
    }

    is_first_round = step < orders.size
    turn = if is_first_round { step } else { step - orders.size }
    if goes_first[turn] != is_first_round { continue }
    order = orders[turn]
    shelf = shelves[order.shelf]
    picks[turn] = take_cheapest(shelf, order.count, edit positions[order.shelf], edit is_taken)
  }

  picks
}

spec fn is_marked(is_taken: [Bool], case: Int) -> Bool {
  0 <= case < is_taken.size and is_taken[case]
}

spec fn is_taken_before(shelf: Shelf, position: Int, is_taken: [Bool]) -> Bool {
  position <= shelf.offers.size
    and every at in 0..position { is_marked(is_taken, shelf.offers[at].case) }
}

// The picks are different cases, and are just the ones that were free before and are taken now.
spec fn are_newly_taken(picks: [Offer], before: [Bool], now: [Bool]) -> Bool {
  before.size == now.size
    and (every pick in picks { is_marked(now, pick.case) and not before[pick.case] })
    and (every case in 0..now.size {
      now[case] == before[case] or any pick in picks { pick.case == case }
    })
    and every j in 0..picks.size {
      every i in 0..j { picks[i].case != picks[j].case }
    }
}

fn take_cheapest(
  shelf: Shelf,
  count: Size,
  edit position: Size,
  edit is_taken: [Bool],
) -> List<Offer> {
  proved require is_taken_before(shelf, position, is_taken)
  claim is_taken_before(shelf, position, is_taken)
  claim result.size == count or (result.size < count and position == shelf.offers.size)
  claim every pick in result {
    any at in 0..position { shelf.offers[at] == pick }
  }

  claim are_newly_taken(result, old is_taken, is_taken)

  var picks = List<Offer>()
  while picks.size < count and position < shelf.offers.size {
    offer = shelf.offers[position]
    if not is_taken[offer.case] {
      is_taken[offer.case] = true
      picks.push(offer)
    }

    position += 1
  }

  picks
}
