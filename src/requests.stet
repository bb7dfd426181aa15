// What owners ask for.
import csv
import ./bottles { Bottles }
import ./sheet
import ./stock { Vintage, Wine }
import ./tariff { Route }
import ./units { Name }

pub type CaseCount = Size where it >= 1, "must be at least 1"

pub data Request {
  owner: Name,
  wine: Wine,
  vintage: Vintage?,  // If this is none, any vintage will do.
  bottles: Bottles?,  // If this is none, any bottles will do.
  cases: CaseCount,
  route: Route,
}

pub Request is csv.Csv

pub fn parse(text: Str) -> List<Request> {
  var requests = List<Request>()
  sheet.each_row<Request>(text, (take request, _) => requests.push(request))
  requests
}
