import random { Rng }
import ./plain
import ./request_file
import ./samples { priced }
import ./sheet { Mistake }

fn parse_requests(rows: [Str]) -> List<RequestRow> {
  request_file.parse("owner,wine,vintage,bottles,cases,route\n{rows.join("\n")}")
}

fn picked_ids(rows: [Str]) -> Text {
  prices = priced([
    "dear,Ann,Pétrus,2010,6x750,13,9000,SGD,2026-12-20",
    "old,Ann,Pétrus,2010,6x750,13,1000,SGD,2020-01-01",
    "magnums,Ann,PÉTRUS,2015,3x1500,13,5000,SGD,2026-12-20",
    "unknown,Ann,Pétrus,,6x750,,1,SGD,2026-11-20",
    "due,Ann,Pétrus,2010,6x750,13,1,SGD,2027-01-09",
    "other,ANN,Pétrus,2010,6x750,13,1,SGD,2026-12-20",
  ])
  picks = pick(prices, parse_requests(rows))
  picks.map(offers => offers.map(offer => Text(prices.cases[offer.case].id)).join(" ")).join("; ")
}

test picked_ids {
  ["Ann,pétrus,,,9,local"]       => "old magnums dear"
  ["Ann,Pétrus,,,9,export"]      => "dear magnums unknown old"
  ["Ann,Pétrus,2010,,9,export"]  => "dear old"
  ["Ann,Pétrus,,3x1500,9,local"] => "magnums"
  ["Ann,Pétrus,,,2,local", "Ann,Pétrus,,,2,export"] => "old magnums; dear unknown"
  ["Ann,Pétrus,,,2,local", "Ann,Pétrus,,,2,local"] => "old magnums; dear"
  ["Cy,Pétrus,,,1,local", "Ann,Krug,,,1,local", "ANN,Pétrus,,,9,local"] => "; ; other"
  []                             => ""
}

expect parse_requests(["Ann,Krug,,,0,local"]) fails Mistake { line: 2, .. }

// Each cell lists its choices, with | between them.
fn any_row(edit rng: Rng, pattern: Str) -> Text {
  var cells = List<Text>()
  for cell in pattern.split(',') {
    choices = cell.split('|').list()
    cells.push(choices[rng.below(choices.size)])
  }

  "{cells.join(",")}\n"
}

test "picks match a search of the whole stock" (seed: u64) {
  var rng = random.new(seed), stock_rows = "", request_rows = ""
  case = "Ann|Bo,Krug|KRUG|Hock,2010|NV|,6x750|12x750,12|14|,10|20|90,SGD|GBP"
  for id in 0..rng.below(50) {
    stock_rows.add(any_row(edit rng, "{id},{case},2026-01-01|2026-12-01|2027-01-08|2030-01-01"))
  }

  for _ in 0..rng.below(12) {
    request_rows.add(any_row(edit rng, "Ann|Bo,krug|Hock,2010|NV||,6x750||,1|2|5,local|export"))
  }

  prices = priced([stock_rows])
  requests = parse_requests([request_rows])
  cellar = plain.Cellar { cases: prices.cases, tariff: prices.tariff, day: prices.day }
  picked = pick(prices, requests).map(offers => offers.map(offer => offer.case))
  expect picked == cellar.pick(requests)
}
