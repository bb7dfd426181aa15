import random { Rng }
import ./plain
import ./request_file { RequestRow }
import ./samples
import ./sheet { Mistake }
import ./stock_file { CaseRow }
import ./tariff
import ./wanted { Wanted }

fn parse_requests(rows: [Str], more_columns: Str = "") -> List<RequestRow> {
  request_file.parse(samples.requests_text(rows, more_columns))
}

fn parse_stock(rows: [Str]) -> List<CaseRow> { samples.parse_stock(samples.stock_text(rows)) }

// Returns the ids that are picked for each request.
fn pick_rows(held: [CaseRow], asked: [RequestRow]) -> List<List<Text>> {
  packed = request_file.pack(asked)
  stock = stock_file.pack(held, samples.exchange_rates(), Wanted.for_requests(packed))
  all = stock.cases_of(0, stock.catalog.owners.count())
  prices = Prices.new(all, tariff.parse(samples.charges), cases.calendar_day(samples.day))
  picks = pick(stock, prices, packed.in_turn(0, packed.size()))
  picks.map(offers => offers.map(offer => stock.id_text(prices.cases[offer.case])))
}

fn picked_ids(rows: [Str], more_columns: Str = "") -> Text {
  held = parse_stock([
    "dear,Ann,Pétrus,2010,6x750,13,9000,SGD,2026-12-20",
    "old,Ann,Pétrus,2010,6x750,13,1000,SGD,2020-01-01",
    "magnums,Ann,PÉTRUS,2015,3x1500,13,5000,SGD,2026-12-20",
    "unknown,Ann,Pétrus,,6x750,,1,SGD,2026-11-20",
    "due,Ann,Pétrus,2010,6x750,13,1,SGD,2027-01-09",
    "other,ANN,Pétrus,2010,6x750,13,1,SGD,2026-12-20",
  ])
  pick_rows(held, parse_requests(rows, more_columns)).map(ids => ids.join(" ")).join("; ")
}

test picked_ids {
  ["Ann,pétrus,,,9,local"]       => "old magnums dear"
  ["Ann,Pétrus,,,9,export"]      => "dear magnums unknown old"
  ["Ann,Pétrus,2010,,9,export"]  => "dear old"
  ["Ann,Pétrus,,3x1500,9,local"] => "magnums"
  ["Ann,Pétrus,,,2,local", "Ann,Pétrus,,,2,export"] => "old magnums; dear unknown"
  ["Ann,Pétrus,,,2,local", "Ann,Pétrus,,,2,local"] => "old magnums; dear"
  ["Cy,Pétrus,,,1,local", "Ann,Krug,,,1,local", "ANN,Pétrus,,,9,local"] => "; ; other"
  []                             => ""
}

fn picked_by_id(rows: [Str]) -> Text { picked_ids(rows, ",case") }

test picked_by_id {
  ["Ann,pétrus,2010,6x750,1,local,dear"]                            => "dear"
  ["Ann,Pétrus,,,2,local,", "Ann,Pétrus,,,1,export,old"]            => "magnums dear; old"

  // Each of these gets no other case, and keeps nobody else from the one that it names.
  ["Ann,Pétrus,,,1,local,OLD", "Ann,Pétrus,,,1,local,"]             => "; old"
  ["ANN,Pétrus,,,1,local,old", "Ann,Pétrus,,,1,local,"]             => "; old"
  ["Ann,Krug,,,1,local,old", "Ann,Pétrus,,,1,local,"]               => "; old"
  ["Ann,Pétrus,2015,,1,local,old", "Ann,Pétrus,,,1,local,"]         => "; old"
  ["Ann,Pétrus,,3x1500,1,local,old", "Ann,Pétrus,,,1,local,"]       => "; old"
  ["Ann,Pétrus,,,1,local,unknown", "Ann,Pétrus,,,3,export,"]        => "; dear magnums unknown"
  ["Ann,Pétrus,,,1,export,due"]                                     => ""

  // The first that can have a case gets it.
  ["Ann,Pétrus,,,1,local,old", "Ann,Pétrus,,,1,export,old"]         => "old; "
  ["Ann,Pétrus,,,1,local,unknown", "Ann,Pétrus,,,1,export,unknown"] => "; unknown"
}

expect parse_requests(["Ann,Krug,,,0,local"]) fails Mistake { line: 2, .. }

// Each cell lists its choices, with | between them.
fn any_row(edit rng: Rng, pattern: Str) -> Text {
  var cells = List<Text>()
  for cell in pattern.split(',') {
    choices = cell.split('|').list()
    cells.push(choices[rng.below(choices.size)])
  }

  "{cells.join(",")}\n"
}

test "picks match a search of the whole stock" (seed: u64) {
  var rng = random.new(seed), stock_rows = "", request_rows = ""
  case = "Ann|Bo,Krug|KRUG|Hock,2010|NV|,6x750|12x750,12|14|,10|20|90,SGD|GBP"
  for id in 0..rng.below(50) {
    stock_rows.add(any_row(edit rng, "{id},{case},2026-01-01|2026-12-01|2027-01-08|2030-01-01"))
  }

  names_cases = rng.below(2) == 0
  for _ in 0..rng.below(12) {
    which = if names_cases and rng.below(2) == 0 {
      "1,local|export,0|1|2|3"
    } else {
      "1|2|5,local|export,"
    }

    request_rows.add(any_row(edit rng, "Ann|Bo,krug|Hock,2010|NV||,6x750||,{which}"))
  }

  held = parse_stock([stock_rows])
  asked = parse_requests([request_rows], ",case")
  cellar = plain.Cellar { cases: held, tariff: tariff.parse(samples.charges), day: samples.day }
  expect pick_rows(held, asked) == cellar.pick(asked).map(rows => rows.map(at => held[at].id.text))
}
