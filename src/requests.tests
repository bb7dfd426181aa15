import random
import ./drawn
import ./request_file { RequestRow }

pub fn expect_rows(requests: Requests, rows: [RequestRow]) {
  names = requests.catalog
  in_turn = requests.in_turn(0, requests.size())
  expect in_turn.size == rows.size
  for turn, request in in_turn {
    row = rows[turn]
    expect request.turn == turn and names.owners.get(request.owner) == row.owner.text
    expect names.wines.get(request.wine) == "{row.wine}"
    expect request.vintage == vintages.vintage_code(row.vintage)
    expect request.bottles.map(number => Text(names.bottles.get(number))) == row.bottles?.text()
    expect request.cases == row.cases and request.route == row.route
    expect request.id == row.id()
  }

  for _, own in in_turn.group_by(request => request.owner) {
    expect requests.with_turns(own.map(request => u32(request.turn))) == own
  }
}

test "requests come out as they went in" (seed: u64) {
  var rng = random.new(seed)
  held = drawn.stock_rows(edit rng, 8)
  rows = drawn.request_rows(edit rng, rng.below(40), held)
  expect_rows(request_file.pack(rows), rows)
}
