fn written(cents: i128) -> Text {
  var line = List.filled(40, u8(' '))
  put(edit line, line.size, cents)
  expect line.trim_start().size == width(cents)
  line.trim_start().utf8_lossy()
}

fn plain(cents: Int) -> Text { "{(cents / 100).with_commas()}.{(cents % 100).zero_pad(2)}" }

expect written(5) == "0.05"
expect written(i128(1) << 64) == "184,467,440,737,095,516.16"

test "amounts of every length" {
  cents = 10.pow(each(0..19)) + each(-1, 0, 1)
  expect written(cents) == plain(cents)
}

test "amounts of every number of bits" {
  cents = (1 << each(0..40)) - each(0, 1)
  expect written(cents) == plain(cents)
}

test "any amount" (cents: Size) { expect written(cents) == plain(cents) }

test "amounts that are written in vector lanes" {
  edges = List.filled_by(8, digits => 10.pow(digits)).flat_map(power => [power - 1, power])
  amounts = edges + List.filled_by(10_000, at => at * 10_001)
  texts = Texts.of(amounts)
  for at, cents in amounts {
    var line = [u8(0); 10]
    texts.put_column(at, [0], 10, edit line)
    expect line == plain(cents).pad_start(10).bytes
  }
}
