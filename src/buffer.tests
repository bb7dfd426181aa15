test "room that isn't written holds spaces" (number: Size) {
  var out = Buffer.new(0)
  out.add("R")
  out.add_with(3, (edit _) => {})
  out.add_number(number)
  expect out.written() == "R   {number}".bytes
}
