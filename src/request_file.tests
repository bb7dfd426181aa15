import random
import ./drawn
import ./generated

// The scan has to accept just what `parse` does, and find the same requests.
fn expect_same_requests(text: Str, cuts: Cuts) {
  rows = parse(text) catch _ {
    expect scan(:text(text), cuts) fails Unusual {}
    return
  }

  requests.expect_rows(scan(:text(text), cuts), rows)
}

test "generated requests are scanned as they're parsed, with or without damage" (seed: u64) {
  var rng = random.new(seed)
  held = drawn.stock_rows(edit rng, 8)
  text = generated.any_request_file(edit rng, 2 + rng.below(12), held)
  cuts = Cuts { parts: 1 + rng.below(4), piece_bytes: 1 + rng.below(500) }
  expect_same_requests(text, cuts)
  for _ in 0..4 { expect_same_requests(generated.damage(edit rng, text), cuts) }
}

// Returns the id that the last row names, or else the mistake.
fn id_named(header: Str, row: Str) -> Text {
  text = "owner,wine,vintage,bottles,route,{header}\nAnn,Krug,,,local,{row}"
  rows = parse(text) catch mistake { return sheet.in_brief(mistake) }
  rows[0].id()?.text else "any"
}

test id_named {
  "cases", "2"                         => "any"
  "cases,case", "2,"                   => "any"
  "cases,case", "2,\u{a0}\u{200b}"     => "any"
  " Case ,cases", "\" A\u{ad}  2\",01" => "A 2"
  "cases,case", "2,A2"                 => "2: cases: must be 1 for a request that names a case"
  "cases,case", "0,A2"                 => "2: cases: must be at least 1"
  "cases,case,CASE", "1,A2,A3"         => "1: two columns have the same name"
  "case", "A2"                         => "1: the column cases is missing"
  "cases,case,case\u{a0}", "1,A2,A3"   => "1: two columns have the same name"
  "cases,id,my case", "2,A2,A3"        => "any"
  "Cases\u{a0} due", "2"               => "1: the heading Cases due is too like case to be ignored"
}

test "the scan accepts just the counts that suit a row's id" {
  last_row = "Ann,Krug,,,local,{each("1", "+01", "2")},{each("", "\u{a0}", "A2", "Nº 1")}"
  text = "owner,wine,vintage,bottles,route,cases,case\nAnn,Krug,,,local,2,\nAnn,Krug,,,local,1,A2\n{last_row}"
  expect_same_requests(text, Cuts { parts: each(1, 3) })
}

test "ids under any heading that starts with case are used or refused, never ignored" (seed: u64) {
  var rng = random.new(seed)
  ending = generated.one_of(edit rng, ["", "s", " id", "_id", "id", "s wanted", " nº", ".", "2"])
  heading = generated.retype_heading(edit rng, "case{ending}")
  text = "owner,wine,vintage,bottles,route,cases,{heading}\nAnn,Krug,,,local,1,A2"
  expect_same_requests(text, Cuts {})
  if ending.is_empty() {
    expect parse(text)[0].id()?.text == "A2"
  } else {
    expect parse(text) fails Mistake { line: 1, .. }
  }
}
