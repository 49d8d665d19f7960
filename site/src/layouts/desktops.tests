// What's on the screen in a desktop's window, from 900×560 up.
import random
import test_tabs { BoundingBox, BrowserTab, css }
import ../playing { dish, expect_on_screen, pick, resume, text_of }
import ../rules/cargo { StopOrders }
import ../rules/dinners { Plan, dinner, longest_route }

with test_tabs

const eight_towns: List<Text> = longest_route.map(stop => Text(stop.town))

fn table_in(tab: BrowserTab) -> BoundingBox { tab.bounding_box(css("#table")) }
fn is_upright(table: BoundingBox) -> Bool { table.height > table.width }

test "in a tall window, the table stays upright through four picks, a stop's orders and Cancel" {
  set_time_limit(120s)
  tab = resume(dinner(until: 1))
  tab.resize(960, each(800, 950))
  expect is_upright(table_in(tab))
  picks = ["Saltcombe", "Soupthampton", "Breadford", "Butterwick"].map(town => dish(town))
  for target in picks + ["Orders at Saltcombe", "Cancel"] {
    tab.click(target)
    expect is_upright(table_in(tab))
  }
}

test "in the smallest window, eight stops leave room for the table, and each can be given orders" {
  set_time_limit(120s)
  tab = resume(dinner(until: 2400))
  tab.resize(900, 560)
  before = table_in(tab)
  pick(tab, eight_towns)
  for town in eight_towns.filter(it => it != "Sugar Bowl") {
    tab.click("Orders at {town}")
    tab.type("Unload", "Unload all")
    expect 3.0 * table_in(tab).width >= 2.0 * before.width
    expect_on_screen(tab, [css("#table"), css("#summary"), "Set sail"], (900, 560))
  }

  tab.click("Done")
  tab.click("Set sail")
  expect tab.count(css(".cargo-orders")) == 7 and text_of(tab, ".doing") == "Bound for Butterwick"
}

// Some are as low as a window may be, and some are so nearly square that either way would suit.
fn window_sizes() -> List<(Int, Int)> {
  var sizes: List<(Int, Int)> = [(900, 560), (900, 1600), (2560, 560), (1920, 1080)]
  var rng = random.new(1)
  for _ in 0..6 {
    width = 900 + rng.below(500)
    sizes += [(width, 560 + rng.below(100)), (width, width - 340 + rng.below(440))]
  }

  sizes
}

fn tables_at(tab: BrowserTab, sizes: [(Int, Int)]) -> List<BoundingBox> {
  sizes.map(size => {
    tab.resize(size.0, size.1)
    table_in(tab)
  })
}

fn expect_room_to_plot(tab: BrowserTab, sizes: [(Int, Int)], before: [BoundingBox]) {
  for i, size in sizes {
    tab.resize(size.0, size.1)
    parts =
      ["#table", ".stops", "#summary", ".helm > .ghost", ".helm > .primary"].map(it => css(it))
    expect_on_screen(tab, parts, size)
    boxes = parts.map(part => tab.bounding_box(part))
    for at, box in boxes { expect not boxes[..at].any(other => other.overlaps(box)) }
    (table, stops, helm) = (boxes[0], boxes[1], tab.bounding_box(css(".helm")))
    expect is_upright(table) == is_upright(before[i]) and 3.0 * table.width >= 2.0 * before[i].width
    expect not table.overlaps(helm) and boxes[2].y + boxes[2].height <= helm.y + helm.height
    expect stops.height >= 24.0 and not tab.overflows_horizontally(css("html, .stops"))
  }
}

test "in any window, plotting keeps the table's lie, two thirds of its width and all in view" {
  set_time_limit(240s)
  tab = resume(dinner(until: 2410))
  sizes = window_sizes()
  before = tables_at(tab, sizes)
  for towns in [eight_towns[..1], eight_towns[1..4], eight_towns[4..]] {
    pick(tab, towns)
    expect_room_to_plot(tab, sizes, before)
  }

  tab.click("Orders at Saltcombe")
  tab.type("Load", "Load up to")
  expect_room_to_plot(tab, sizes, before)
}

test "in any window, opening the longest cargo orders neither turns nor squeezes the table" {
  set_time_limit(240s)
  route = longest_route.filter(stop => stop != :sugar) + [:sugar]
  orders = Map.of(route[..7], stop => {
    (stop, StopOrders { load: :up_to(30, stop.makes else :soup), unload: :everything })
  })

  plan: Plan = [
    (2410, :build_warehouse(:butter)),
    (2410, :set_route(0, route)),
    (2410, :set_cargo(0, orders)),
  ]
  tab = resume(dinner(plan, until: 2410))
  sizes = window_sizes()
  before = tables_at(tab, sizes)
  tab.click("Cargo orders")
  expect_room_to_plot(tab, sizes, before)
}

test "in a nearly square window, the first mate doesn't turn the table by having more to say" {
  set_time_limit(240s)
  sizes = List.filled_by(16, i => (900, 660 + 8 * i))
  quiet = resume(dinner([(0, :set_route(0, [:butter, :bread]))]))
  lies = tables_at(quiet, sizes).map(is_upright)
  expect lies.has(true) and lies.has(false)
  quiet.close()
  wordy = resume(dinner(until: 4550))
  expect tables_at(wordy, sizes).map(is_upright) == lies
}
