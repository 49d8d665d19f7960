pub table Rank | title: Str               | least_score: Int {
  sweeper      | "Crumb Sweeper"          | 0
  pedlar       | "Napkin Pedlar"          | 5_000
  merchant     | "Merchant of the Cruets" | 20_000
  baron        | "Gravy Baron"            | 45_000
  doge         | "Doge of the Tablecloth" | 80_000
}

pub fn for_score(score: Int) -> Rank {
  Rank.all.last_where(rank => rank.least_score <= score) else :sweeper
}

pub fn Rank.next(self) -> Rank? { Rank.all.get(Int(self) + 1) }
