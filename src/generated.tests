// Generates valid files, in all the ways that they can be written.
import random { Rng }
import time { Date }
import unicode
import ./stock_file { CaseRow }
import ./units { Factor, Foreign, Percent, Sgd }

pub fn charges_file(rows: [Str]) -> Text {
  "charge,route,kind,up_to_abv,up_to_litres,rate\n{rows.join("\n")}"
}

// The least that a table of charges can hold.
pub const nothing_due = "Duty,local,duty,,,0\nGST,local,tax,,,0"

// A number from 0 to 10^digits. Every length is as likely, and round numbers, which lead to ties in
// rounding, are common.
pub fn any_units(edit rng: Rng, digits: Int) -> Int {
  length = rng.below(digits + 1)
  zeros = if rng.below(2) == 0 { 0 } else { rng.below(length + 1) }
  rng.below(10.pow(length - zeros) + 1) * 10.pow(zeros)
}

pub fn one_of(edit rng: Rng, choices: [Str]) -> Text { choices[rng.below(choices.size)] }

pub fn any_charges(edit rng: Rng) -> Text {
  var rows = "", kinds: List<(Text, Text)> = [("duty", "local")]
  kinds.push(("tax", one_of(edit rng, ["local", "both"])))
  for _ in 0..rng.below(7) {
    kind = one_of(edit rng, ["duty", "tax", "storage", "fee"])
    route = if kind == "duty" { "local" } else { one_of(edit rng, ["local", "export", "both"]) }
    kinds.push((kind, route))
  }

  rng.shuffle(edit kinds)
  for number, (kind, route) in kinds {
    name = "{one_of(edit rng, ["", "Fee ", "Droit d'entrée ", "関税\t"])}{number}"
    for limits in ["12,4.5", ",0.75", "12,", ",4.5", "14.5,", ","] {
      is_allowed = route == "local" or limits.starts_with(",")
      if limits != "," and (not is_allowed or rng.below(2) == 0) { continue }
      rows.add("{name},{route},{kind},{limits},{Factor.units(any_units(edit rng, 13))}\n")
    }
  }

  charges_file([rows])
}

// The first few of each list are the likeliest, so that requests often find cases.
const owners: [Str] = [
  "Ann",
  "Bo O'Lim",
  "ANN",
  "Tan, Ann",
  "陈 \"Wei\"",
  "Two\nlines",
  "Ann\u{0}",
  "Zoë\u{200e}",
  "The Straits Settlements Fine Wine and Spirits Collectors' Society Pte Ltd",
]

const wines: [Str] = [
  "Pétrus",
  "Dow's",
  "PÉTRUS",
  "Pe\u{301}trus",
  "獺祭",
  "\u{1b}[Hock",
  "👨\u{200d}",
  "Clos\u{a0}Vougeot",
  "❤\u{200e}\u{fe0f}",
  "Château Pichon Longueville Baron",
  "Weingut Joh. Jos. Prüm Wehlener Sonnenuhr Riesling Trockenbeerenauslese Goldkapsel",
]

const vintages: [Str] = ["", "2010", "NV", "nv", "0000", "9999"]

const bottles: [Str] = [
  "6x750", "12x750", "6 X 750", "12x1500", "24x18750", "100x18750", "1x1500+4x750", "4x750+1x1500",
]

const id_starts: [Str] = [
  "",
  "C00",
  "A-",
  "'",
  "A ",
  "SG/2019/0000",
  "LOT 2019/00000",
  "Nº",
  "a,\"",
  "\t\u{7f}",
  "7c9e6679-7425-40de-944b-e07fc1f90ae7-7c9e6679-7425-40de-944b-e07fc1f90ae7-",
]

fn mostly_early(edit rng: Rng, choices: [Str]) -> Text {
  one_of(edit rng, if rng.below(2) == 0 { choices[..2] } else { choices })
}

const gaps: [Str] = [
  "  ",
  "\t",
  " ",
  "\u{a0}",
  "\r\n",
  "\u{b}",
  "\u{85}",
  "\u{2003}",
  "\u{2028}",
  "\u{202f}",
  "\u{3000}",
]

const invisible_marks: [Str] = [
  "\u{200b}",
  "\u{ad}",
  "\u{34f}",
  "\u{200e}",
  "\u{3164}",
  "\u{fe0f}",
  "\u{feff}",
  "\u{e0041}",
]

fn any_gap(edit rng: Rng) -> Text {
  List.filled_by(1 + rng.below(2), _ => mostly_early(edit rng, gaps) + any_mark(edit rng)).join("")
}

fn any_mark(edit rng: Rng) -> Text {
  if rng.below(6) == 0 { one_of(edit rng, invisible_marks) } else { "" }
}

// The same name, perhaps with other spacing or apostrophes, invisible marks, or its accents typed
// separately.
pub fn retype(edit rng: Rng, name: Str) -> Text {
  var typed = if rng.below(4) == 0 { unicode.nfd(name) } else { Text(name) }
  typed = typed.replace("'", one_of(edit rng, ["'", "‘", "’"]))
  if rng.below(3) == 0 { typed = typed.replace(" ", any_gap(edit rng)) }
  if rng.below(4) == 0 {
    typed = typed.chars.map(c => "{c}{any_mark(edit rng)}").join("")
  }

  if rng.below(8) == 0 { typed.insert(0, any_mark(edit rng) + any_gap(edit rng)) }
  if rng.below(8) == 0 { typed.add(any_gap(edit rng)) }
  typed
}

// The same text, with some of its letters as capitals and the rest not.
pub fn recapitalize(edit rng: Rng, text: Str) -> Text {
  letters = text.chars.map(char => "{char}")
  letters.map(it => one_of(edit rng, [unicode.upper(it), unicode.lower(it)])).join("")
}

// The same heading as a CSV cell, however it's typed.
pub fn retype_heading(edit rng: Rng, heading: Str) -> Text {
  recapitalized = recapitalize(edit rng, heading)
  typed = retype(edit rng, recapitalized)
  any_spelling(edit rng, typed, is_tidy: false)
}

// Retypes the first `names` cells of each row.
pub fn retype_rows(edit rng: Rng, take rows: List<List<Text>>, names: Size) -> List<List<Text>> {
  for edit row in rows {
    for edit name in row[..names] { name = retype(edit rng, name) }
  }

  rows
}

fn any_case(edit rng: Rng, number: Int) -> List<Text> {
  abv = Percent.units(any_units(edit rng, 4))
  value = Foreign.units(max(any_units(edit rng, 15), 1))
  short_value = value.text().without_trailing_zeros()
  arrived = Date.from_day_number(19_700 + rng.below(1200))
  [
    "{mostly_early(edit rng, id_starts)}{number}{mostly_early(edit rng, ["", "", "b"])}",
    mostly_early(edit rng, owners),
    mostly_early(edit rng, wines),
    mostly_early(edit rng, vintages),
    mostly_early(edit rng, bottles),
    one_of(edit rng, ["", "13.5", "{abv}", "12.500000", "0"]),
    mostly_early(edit rng, ["{value}", short_value, "100", "1.", ".5", "+7", "0.001", "2.50000"]),
    one_of(edit rng, ["SGD", "GBP", "gbp", "JPY"]),
    mostly_early(edit rng, ["{arrived}", "2026-12-31", "2024-02-29", "0000-01-01", "9999-12-31"]),
  ]
}

pub fn any_cases(edit rng: Rng, count: Size) -> List<List<Text>> {
  List.filled_by(count, number => any_case(edit rng, number * 7))
}

pub fn any_stock_file(edit rng: Rng, rows: Size) -> Text {
  cases = any_cases(edit rng, rows)
  stock_file_of(edit rng, retype_rows(edit rng, cases, names: 3))
}

pub fn stock_file_of(edit rng: Rng, cases: [List<Text>]) -> Text {
  any_file(edit rng, "case,Owner,wine,vintage,bottles,ABV,value,currency,arrived", cases)
}

fn any_request(edit rng: Rng) -> List<Text> {
  [
    mostly_early(edit rng, owners),
    mostly_early(edit rng, wines),
    one_of(edit rng, ["", mostly_early(edit rng, vintages)]),
    one_of(edit rng, ["", mostly_early(edit rng, bottles)]),
    mostly_early(edit rng, ["1", "2", "+3", "04", "999", "1000", "12345678901"]),
    one_of(edit rng, ["local", "export"]),
  ]
}

pub fn any_requests(edit rng: Rng, count: Size) -> List<List<Text>> {
  List.filled_by(count, _ => any_request(edit rng))
}

// Adds a cell for `case`, which may name one of these. Its owner and wine are then usually right.
fn add_case_cell(edit rng: Rng, edit request: List<Text>, held: [CaseRow]) {
  if rng.below(2) == 0 { return request.push(retype(edit rng, "")) }
  case = held[rng.below(held.size)]
  if rng.below(8) > 0 { request[0] = retype(edit rng, case.owner.text) }
  if rng.below(8) > 0 { request[1] = retype(edit rng, "{case.wine}") }
  request[4] = one_of(edit rng, ["1", "+1", "01"])
  slip = if rng.below(8) == 0 { "b" } else { "" }
  request.push(retype(edit rng, "{case.id}{slip}"))
}

// Half of these files have a `case` column, which names some of the cases that are `held`.
pub fn any_request_file(edit rng: Rng, rows: Size, held: [CaseRow]) -> Text {
  untouched = any_requests(edit rng, rows)
  var requests = retype_rows(edit rng, untouched, names: 2)
  if held.is_empty() or rng.below(2) == 0 { return request_file_of(edit rng, requests) }
  for edit request in requests { add_case_cell(edit rng, edit request, held) }
  any_file(edit rng, "owner,wine,vintage,bottles,cases,Route,Case", requests)
}

pub fn request_file_of(edit rng: Rng, requests: [List<Text>]) -> Text {
  any_file(edit rng, "owner,wine,vintage,bottles,cases,Route", requests)
}

fn any_amount_text(edit rng: Rng, cents: Int) -> Text {
  text = Sgd.units(cents).text()
  mostly_early(edit rng, [text, text.without_trailing_zeros(), "{text}00", "+{text}"])
}

// A record that has a row for each of these rows of stock, which all left once they had arrived.
pub fn any_record_file(edit rng: Rng, cases: [List<Text>]) -> Text {
  rows = cases.map(case => {
    ref = one_of(edit rng, ["D1", "D 2", "d1", "Bo's", "Nº 3, \"urgent\""])
    charges = List.filled_by(4, _ => any_units(edit rng, 13))
    cents = [any_units(edit rng, 14)] + charges + [charges.sum()]
    var row: List<Text> = [retype(edit rng, ref), case[8]]
    row.extend(case[..6])
    row.push(one_of(edit rng, ["local", "export"]))
    row + cents.map(amount => any_amount_text(edit rng, amount))
  })

  header = "Ref,day,case,owner,wine,vintage,bottles,ABV,route,value,duty,tax,storage,fee,To_pay"
  any_file(edit rng, header, rows)
}

// Writes the rows with their columns in any order, and perhaps with extra ones.
fn any_file(edit rng: Rng, header: Str, rows: [List<Text>]) -> Text {
  names = header.split(',').map(name => Text(name))
  var columns = List.filled_by(names.size + rng.below(3), at => at)
  rng.shuffle(edit columns)
  is_tidy = rng.below(2) == 0
  ending = one_of(edit rng, ["\n", "\r\n"])
  blank_row = "\n{one_of(edit rng, ["", " ", "\"\"", "\u{3000}"])}{",".repeat(columns.size - 1)}\n"
  var text = mostly_early(edit rng, ["", "", "\u{feff}", "\n"])
  for at in 0..=rows.size {
    note = one_of(edit rng, ["", "note", "café", "a\r\n\"b\",c"])
    cells = if at == 0 { names } else { rows[at - 1] }
    for done, column in columns {
      if done > 0 { text.push(',') }
      text.add(any_spelling(edit rng, cells.get(column) else note, is_tidy))
    }

    if at == rows.size and rng.below(2) == 0 { break }
    text.add(if is_tidy { ending } else { one_of(edit rng, ["\n", "\r\n", "\n\r\n\n", blank_row]) })
  }

  text
}

const needs_quotes = ascii_set(",\"\r\n")

fn any_spelling(edit rng: Rng, cell: Str, is_tidy: Bool) -> Text {
  spaces: [Str] = if is_tidy { [""] } else { ["", "", "", "", " ", "\t "] }
  padded = "{one_of(edit rng, spaces)}{cell}{one_of(edit rng, spaces)}"
  is_quoted = cell.find_in(needs_quotes) is not none or (not is_tidy and rng.below(5) == 0)
  if is_quoted { "\"{padded.replace("\"", "\"\"")}\"" } else { padded }
}

// Removes, adds or changes one character.
pub fn damage(edit rng: Rng, text: Str) -> Text {
  before = text.first_bytes(rng.below(text.size + 1))
  after = text.last_bytes(max(text.size - before.size - rng.below(2), 0))
  odd = one_of(edit rng, ["", "", ",", "\"", "\n", "\r", " ", "0", "9", ".", "-", "e", "é"])
  "{before}{odd}{after}"
}
