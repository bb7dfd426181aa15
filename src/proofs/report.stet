part of report

proof fn pricing_again_changes_nothing(
  held: Cellar,
  request: Request,
  given: [Place],
  quoted: Prices,
  first: Size,
) {
  require held.may_give(request, given), held.has_priced(quoted)
  require every nth, place in given {
    held.stock.case_at(place, request.owner) == quoted.cases.get(first + nth)
  }

  claim are_quoted_as_picked(held, request, given, quoted, first)

  prove every nth, place in given {
    is_quoted_as_picked(held, request, place, quoted, first + nth)
  } by {
    prove held.cost(place, request) is not none
    prove is_quoted_as_picked(held, request, place, quoted, first + nth) by { cases request.route }
  }
}
