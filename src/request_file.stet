// What owners ask for.
import csv
import ./bottles { Bottles }
import ./sheet
import ./tariff { Route }
import ./units { Name }
import ./wines { Vintage, Wine }

pub type CaseCount = Size where it >= 1, "must be at least 1"

pub data RequestRow {
  owner: Name,
  wine: Wine,
  vintage: Vintage?,  // If this is none, any vintage will do.
  bottles: Bottles?,  // If this is none, any bottles will do.
  cases: CaseCount,
  route: Route,
}

pub RequestRow is csv.Csv

pub fn parse(text: Str) -> List<RequestRow> {
  var requests = List<RequestRow>()
  sheet.each_row<RequestRow>(text, (take request, _) => requests.push(request))
  requests
}
