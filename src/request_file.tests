import random
import ./generated

// The scan has to accept just what `parse` does, and find the same requests.
fn expect_same_requests(text: Str, cuts: Cuts) {
  rows = parse(text) catch _ {
    expect scan(:text(text), cuts) fails Unusual {}
    return
  }

  requests.expect_rows(scan(:text(text), cuts), rows)
}

test "generated requests are scanned as they're parsed, with or without damage" (seed: u64) {
  var rng = random.new(seed)
  text = generated.any_request_file(edit rng, 2 + rng.below(12))
  cuts = Cuts { parts: 1 + rng.below(4), piece_bytes: 1 + rng.below(500) }
  expect_same_requests(text, cuts)
  for _ in 0..4 { expect_same_requests(generated.damage(edit rng, text), cuts) }
}
