import fields
import extra/data_table
import ./goods { Emblem }
import ../helm
import ../rules/flights
import ../rules/trades { Trade }
import ../session

data Listing is fields.Fields { haul: Text, margin: Int, lap: Int, trade: Trade }

live listings = trades.among(session.game.dishes(), session.game).map(listing_for)

fn listing_for(trade: Trade) -> Listing {
  hull = session.game.ships[helm.ship].hull
  Listing {
    haul: "{trade.good.name} to {trade.to.town}",
    margin: trade.margin(),
    lap: flights.lap_seconds([trade.from, trade.to], hull, session.game),
    trade,
  }
}

// The rows aren't sorted at first, since they'd change places under the pointer as prices move.
pub view TradesPanel() {
  live columns = [
    data_table.column("haul", "Haul"),
    data_table.column("margin", "Gain"),
    data_table.column("lap", "Lap"),
  ]
  live table = data_table.table(@listings, listing => listing.haul, @columns)

  <p class="hint">"Gain is the profit on the next crumb. Pick a haul to plot it."</p>
  <data_table.Table table={@table} label="Trades" cards={false} class="trades">
    view cell(listing, field) {
      match field {
        "haul" => <button class="link" on.click={helm.plot([listing.trade.from, listing.trade.to])}>
          <Emblem good={listing.trade.good}/>{listing.haul}
        </button>
        "margin" => "{listing.margin}"
        else => "{listing.lap} s"
      }
    }
  </data_table.Table>
}
