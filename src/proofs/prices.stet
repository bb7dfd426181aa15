part of prices

proof fn followed_rules_add_up(
  quotes: Quotes,
  cases: [Case],
  route: Route,
  charges: [Charge],
  day: CalendarDay,
) {
  require quotes.follow_rules(cases, route, charges, day)
  claim quotes.lines_add_up()

  prove every at in 0..cases.size {
    quotes.cents(charges.size + 1, at)
      == range_list(1, charges.size + 1).sum(column => quotes.cents(column, at))
  } by {
    first_lines_add_up(quotes, cases, route, charges, day, at, charges.size)
  }
}

proof fn first_lines_add_up(
  quotes: Quotes,
  cases: [Case],
  route: Route,
  charges: [Charge],
  day: CalendarDay,
  at: Int,
  count: Int,
) {
  require quotes.follow_rules(cases, route, charges, day)
  require 0 <= at < cases.size, 0 <= count <= charges.size

  spec is_quoted = rules.refusal(cases[at], route, charges, day) is none
  claim range_list(1, count + 1).sum(column => quotes.cents(column, at))
    == if is_quoted { rules.total(cases[at], charges, day, count) } else { 0 }

  if count > 0 {
    first_lines_add_up(quotes, cases, route, charges, day, at, count - 1)
  }
}
