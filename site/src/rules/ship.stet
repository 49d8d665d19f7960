import ./captain { Outlook }
import ./clock
import ./hold { Hold }
import ./ledger { books }
import ./menu { Good }
import ./point { Point }
import ./port { Port }
import ./voyage { Voyage }

// Speed is the distance flown in a tick, and the price is for a refit from the hull before.
pub table Hull | title: Str        | capacity: Size | speed: F64 | refit_price: Size {
  skiff        | "Peapod skiff"    | 8              | 7.5        | 0
  brig         | "Walnut brig"     | 16             | 7.0        | 800
  galleon      | "Thimble galleon" | 30             | 6.2        | 2000
}

pub fn Hull.larger(self) -> Hull? { Hull.all.get(Int(self) + 1) }

// What came of a ship's latest call. `takings` is negative if it spent more than it earned.
pub data Receipt { tick: Int, place: Point, takings: Int, banked: Int }

pub data Refit { tick: Int, old_hull: Hull }

data Takings { tick: Int, amount: Int }

pub type Ship {
  pub readonly name: Text,
  pub voyage: Voyage,
  pub readonly hull: Hull = :skiff,
  pub readonly hold: Hold = Hold(Hull.skiff.capacity),
  pub readonly strongbox: Size = 0,
  pub readonly profit: Int = 0,
  pub readonly receipt: Receipt? = none,
  pub readonly last_refit: Refit? = none,
  recent: List<Takings> = [],
}
  claim @hold.capacity == @hull.capacity
  claim if @last_refit is some(refit) { refit.old_hull.larger() == @hull }

pub fn Ship.new(name: Str, place: Point) -> Ship { Ship { name, voyage: Voyage(place) } }

// What the ship has put into the sugar bowl in all, less what it has spent on the bowl's credit.
pub spec fn Ship.paid_in(self) -> Int { @profit - @strongbox }

pub spec fn Ship.has_same_load(self, before: Ship) -> Bool {
  @strongbox == before.strongbox
    and every good: Good { @hold.count(good) == before.hold.count(good) }
}

pub spec fn Ship.has_same_hull(self, before: Ship) -> Bool {
  @hull == before.hull and @last_refit == before.last_refit
}

pub spec fn Ship.differs_only_in_hull(self, before: Ship) -> Bool {
  @hold.has_cargo_of(before.hold)
    and identical(self, Ship { ..before, hull: @hull, hold: @hold, last_refit: @last_refit })
}

pub spec fn Ship.without_offer(self) -> Ship { Ship { ..self, last_refit: none } }

// A ship that isn't at the sugar bowl pays nothing in, and trades only at the moment that it docks.
pub spec fn Ship.has_traded_only_in_port(self, before: Ship) -> Bool {
  if @voyage.is_home() { return true }
  @paid_in() <= before.paid_in() and (@voyage.has_just_docked() or @has_same_load(before))
}

// Sales less purchases, of less than a minute before `now`.
pub fn Ship.made_in_last_minute(self, now: Int) -> Int {
  @recent.sum(it => if it.tick > now - clock.ticks_per_minute { it.amount } else { 0 })
}

fn Ship.record_takings(edit self, amount: Int, tick: Int) {
  // They count for just a minute, and nothing else that still counts is forgotten.
  claim every now: Int {
    if now >= tick {
      @made_in_last_minute(now)
        == (old self).made_in_last_minute(now) + (if now - tick < 600 { amount } else { 0 })
    }
  }

  @profit += amount
  @recent.retain(it => it.tick > tick - clock.ticks_per_minute)
  @recent.push(Takings { tick, amount })
}

pub fn Ship.refit(edit self, tick: Int) {
  larger = @hull.larger() else return
  @last_refit = Refit { tick, old_hull: @hull }
  @hull = larger
  @hold.resize(larger.capacity)
}

pub fn Ship.fits_old_hull(self) -> Bool {
  @last_refit is some(refit) and @hold.total() <= refit.old_hull.capacity
}

// The refit is forgotten, so that it can't be undone twice.
pub fn Ship.undo_refit(edit self) {
  proved require @fits_old_hull()

  refit = @last_refit.take() else return
  @hull = refit.old_hull
  @hold.resize(refit.old_hull.capacity)
}

// Trades at the port where the ship has just docked. Cargo is paid for from the strongbox, and then
// on the sugar bowl's credit. Takings stay aboard until the ship calls at the bowl itself.
pub fn Ship.call_at(edit self, edit port: Port, edit bowl: Size, outlook: Outlook, tick: Int) {
  claim books(port, @hold, @strongbox + bowl) == old books(port, @hold, @strongbox + bowl)
  claim old port.dish == :sugar or bowl <= old bowl
  claim bowl - old bowl == @paid_in() - old @paid_in()
  claim outlook.orders.were_kept(old @hold, @hold)
  claim identical(@voyage, old @voyage)

  is_bank = port.dish == :sugar
  funds = @strongbox + bowl
  var cash: Int = funds
  captain.trade(edit port, edit @hold, edit cash, outlook)
  in_bowl = if is_bank { cash } else { min(bowl, cash) }
  @receipt = Receipt {
    tick,
    place: port.place,
    takings: cash - funds,
    banked: max(0, in_bowl - bowl),
  }

  @record_takings(cash - funds, tick)
  @strongbox = cash - in_bowl
  bowl = in_bowl
}

// At coffee, a ship that's at the sugar bowl sells it whatever is still aboard.
pub fn Ship.sell_up(edit self, edit port: Port, edit bowl: Size, tick: Int) {
  proved require port.dish == :sugar
  claim books(port, @hold, bowl) == old books(port, @hold, bowl)
  claim identical(@voyage, old @voyage)

  var cash = 0
  captain.sell_up(edit port, edit @hold, edit cash)
  @record_takings(cash, tick)
  bowl += cash
}
