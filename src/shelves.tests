fn shelf_of(costs: [(Size, Sgd)]) -> Shelf {
  Shelf.new(costs.map(((case, cost)) => Offer { case, cost }))
}

test "orders get the cheapest cases that are left, and a tie goes to the one listed first" {
  shelves = [shelf_of([(0, 30), (1, 10), (2, 10), (3, 20)]), shelf_of([(1, 1), (3, 2), (4, 3)])]
  orders = [
    Order { shelf: 0, count: 1, round: :second },
    Order { shelf: 1, count: 1, round: :second },
    Order { shelf: 0, count: 9, round: :second },
    Order { shelf: 0, count: 1, round: :second },
  ]
  picked = hand_out(shelves, orders, 5).map(picks => picks.map(pick => pick.case))
  expect "{picked}" == "[[1], [3], [2, 0], []]"
}

test "orders of the first round are filled before the rest, and each round in turn" {
  shelves = [shelf_of([(0, 10), (1, 20), (2, 30), (3, 40)])]
  rounds: [Round] = [:second, :first, :second, :first, :second]
  picked = hand_out(shelves, rounds.map(round => Order { shelf: 0, count: 1, round }), 4)
  expect "{picked.map(picks => picks.map(pick => pick.case))}" == "[[2], [0], [3], [1], []]"
}
