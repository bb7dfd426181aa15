fn describe(text: Str) -> Text {
  bottles = Bottles.read(text) else return "refused"
  "{bottles} holds {bottles.volume}"
}

test describe {
  "6x750"             => "6x750 holds 4.500"
  "1 X 1500 + 3x750"  => "3x750+1x1500 holds 3.750"
  "2x750+1x375+4x750" => "1x375+6x750 holds 4.875"
  "1000000x1000"      => "1000000x1000 holds 1000000.000"
}

test "what isn't a case of bottles is refused" {
  text = each("", "750", "6x", "x750", "0x750", "6x0", "-6x750", "6x750+", "6x75cl", "6x0.75")
  expect Bottles.read(text) is none
  expect Bottles.read(each("1000000x1000+1x1", "4294967295x4294967295")) is none
}

type Small = u8 where it > 0

test "the order and grouping of sizes make no difference" (a: Small, b: Small, size: Small) {
  expect Bottles.read("{a}x{size}+1x750+{b}x{size}") is some(bottles)
    and Bottles.read("1x750+{Int(a) + b}x{size}") == bottles
    and Bottles.read("{bottles}") == bottles
}
