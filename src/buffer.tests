test "room that's used again is full of spaces" (number: Size) {
  var out = Buffer.new()
  out.add("Request")
  out.clear()
  out.add("R")
  out.add_with(3, (edit _) => {})
  out.add_number(number)
  expect out.written() == "R   {number}".bytes
}
