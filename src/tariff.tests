import random { Rng }
import ./generated { charges_file, nothing_due }

fn parse_rows(rows: [Str]) -> Tariff { parse(charges_file(rows)) }

fn refusal(rows: [Str]) -> Text {
  _ = parse_rows(rows) catch mistake { return sheet.in_brief(mistake) }
  "accepted"
}

test "each route gets its own charges, in the order of the rows" {
  tariff = parse_rows([
    "Duty,local,duty,,,88",
    "Storage,both,storage,,,2",
    "Handling,export,fee,,,30",
    "Handling,local,fee,,,5",
    "GST,local,tax,,,9",
  ])
  expect tariff.charges(:local).map(charge => charge.name).join(" ") == "Duty Storage Handling GST"
  expect tariff.charges(:export).map(charge => charge.name).join(" ") == "Storage Handling"
  expect tariff.charges(:export)[1].top_rate == 30
}

test "rows with limits become the bands of one charge" {
  rows = [" Storage , both ,storage,, 4.5 ,1.5", ",,,,,", "Storage,both,storage,,,3"]
  band = Band { up_to_abv: none, up_to_litres: 4.5, rate: 1.5 }
  expect parse_route(charges_file(rows), each(Route.all))
    == [Charge { name: "Storage", kind: :storage, bands: [band], top_rate: 3 }]
}

test refusal {
  ["A,local,fee,,9,1"]                       => "2: A has to end with a row that has no limits"
  ["A,local,fee,,9,1", "B,local,fee,,,1"]    => "2: A has to end with a row that has no limits"
  ["A,both,fee,,9,1", "A,local,fee,,,1"]     => "2: A has to end with a row that has no limits"
  ["A,both,duty,,,1"]                        => "2: A depends on alcohol strength, so its route has to be local"
  ["A,export,fee,15,,1"]                     => "2: A depends on alcohol strength, so its route has to be local"
  ["A,both,fee,,,1", "A,export,fee,,,1"]     => "3: A already has a rate for every case on export"
  ["A,local,fee,,9,1", "A,local,tax,,,1"]    => "3: the rows of A have to be of one kind"
  ["A,local,fee,,9,1", "A,local,fee,,4.5,1"] =>
    "3: this rate would never apply, so list the bands of A from lowest to highest"
  ["A,local,fee,15,9,1", "A,local,fee,,4.5,1", "A,local,fee,,,1", nothing_due] => "accepted"
  ["A,local,fee,,,-1"]                       => "2: rate: must be 0 to 1000000000"
  ["A,abroad,fee,,,1"]                       => "2: route: must be one of the allowed values (local, export, both)"
  [",local,fee,,,1"]                         => "2: charge: can't be blank"
  ["A,local,fee,1"]                          => "2: a row has a different number of cells than the header"
}

test "a band up to 100 percent covers every strength" {
  expect refusal(["A,local,duty,100,,88", "A,local,duty,,4.5,10", "A,local,duty,,,88"])
    == "3: this rate would never apply, so list the bands of A from lowest to highest"
}

// Each limit's ends, and a number between them.
const strengths: [Str] = ["0", "12", "100"]
const volumes: [Str] = ["0.001", "4.5", "1000000"]

// Draws a limit, as its cell and as how many of `values` are within it.
fn any_limit(edit rng: Rng, values: [Str]) -> (Text, Int) {
  at = rng.below(values.size + 1)
  (values.get(at) else "", min(at + 1, values.size))
}

test "bands are accepted just when some case would pay each one's rate" (seed: u64) {
  var rng = random.new(seed), rows = "", placed = Set<(Int, Int)>(), is_each_paid = true
  for _ in 0..rng.below(5) {
    (abv, strengths_within) = any_limit(edit rng, strengths)
    (litres, volumes_within) = any_limit(edit rng, volumes)
    if abv.is_empty() and litres.is_empty() { break }
    rows.add("A,local,fee,{abv},{litres},1\n")
    placed_before = placed.size
    for strength in 0..strengths_within {
      for volume in 0..volumes_within { _ = placed.add((strength, volume)) }
    }

    is_each_paid &= placed.size > placed_before
  }

  // The last row has to be there, even if no case is left for it.
  expect (refusal(["{rows}A,local,fee,,,1", nothing_due]) == "accepted") == is_each_paid
}

const sound_rows: [Str] = [
  "Duty,local,duty,,,0",
  "GST,local,tax,,,9",
  "Levy,both,tax,,,0",
  "Insurance,export,tax,,,1",
  "Tax,both,fee,,,5",
  "Storage,local,storage,,,2",
]

test "whichever rows are lost, a table is accepted just if a local duty and tax are left" {
  kept = each(0..1 << sound_rows.size)
  var rows = ""
  for at, row in sound_rows {
    if (kept >> at) & 1 == 1 { rows.add("{row}\n") }
  }

  is_whole = rows.contains("Duty") and (rows.contains("GST") or rows.contains("Levy"))
  expect (refusal([rows]) == "accepted") == is_whole
}

test "a missing column is refused even if there are no rows" {
  expect parse("") fails Mistake { line: 1, message: "the column charge is missing" }
  expect parse("Charge,Route,Kind,up_to_abv,up_to_liters,rate\n") fails Mistake {
    line: 1,
    message: "the column up_to_litres is missing",
  }
}
