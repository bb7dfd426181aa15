test "room that's used again is full of spaces" (number: Size) {
  var out = Buffer.new()
  out.add("Request")
  out.truncate(1)
  out.add_with(3, (edit _) => {})
  out.add_number(number)
  expect out.written() == "R   {number}".bytes
}
