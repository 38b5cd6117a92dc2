// Selling cans back to the supplier.
import json
import test_tabs { BrowserTab, css, open_tab }
import ./playing {
  behind_its_back, bill, click_each, close_early, lolly, mesmo, open_shop, open_with_windfall, plan,
  save_print, saved_shop, standing, suds,
}
import ./rules/offers { opening_offers }
import ./rules/samples {
  edit_save, flyers, lolly_job, mesmo_job, print_first_sheet, print_jobs, shop_that_needs_aqua,
  sign_all, stocked_shop, suds_job,
}
import ./rules/shop { Shop }

with test_tabs

const sell_aqua = "Sell Aqua for $45"
const yes = "Sell the can"
const nothing_sold = "The shop has changed since you were asked, so nothing was sold."

fn open_supplier(shop: Shop) -> BrowserTab {
  tab = open_shop(shop)
  tab.click("Supplier")
  tab
}

// At the supplier on day 2, with Suds on the docket. With this seed, no job wants a can but Aqua.
fn open_before_buying() -> BrowserTab {
  var shop = Shop(2)
  expect shop.accept(suds_job.id)
  print_first_sheet(edit shop)
  tab = open_supplier(shop)
  tab.set_reduced_motion(true)
  tab
}

fn open_with_aqua() -> BrowserTab {
  tab = open_before_buying()
  tab.click("Buy Aqua for $90")
  expect standing(tab) == ["2", "$64", "★ 4"]
  tab
}

fn sell(tab: BrowserTab) { click_each(tab, ["Supplier", sell_aqua, yes]) }

test "a can is sold only after a yes, and is then wanted again" {
  set_time_limit(2m)
  tab = open_with_aqua()
  expect tab.texts(css("#aqua button")) == ["Sell for $45"] and tab.count(css(".badge")) == 0
  tab.click(sell_aqua)
  expect tab.is_visible("Sell Aqua for $45?")
  tab.click("Go back")
  expect standing(tab) == ["2", "$64", "★ 4"] and tab.has_text(css("#aqua"), "Yours")
  sell(tab)
  expect not tab.is_visible(nothing_sold)
  for _ in 0..2 {
    tab.click("Supplier")
    expect standing(tab) == ["2", "$109", "★ 4"]
    expect tab.texts(css("#aqua button")) == ["Buy for $90"]
    expect tab.has_text(css("#aqua .badge"), "Wanted")
    tab.click("Press room")
    expect tab.texts(css(".cans button")) == ["Yellow", "Pink", "Blue"]
    expect tab.texts(css("#docket :is(h3 span, .hint)")) == [suds, "$44", "Calls for a can of Aqua"]
    tab.reload()
  }
}

test "the books keep sales apart from purchases and from runs" {
  set_time_limit(2m)
  tab = open_with_aqua()
  sell(tab)
  tab.click("Buy Aqua for $90")
  sell(tab)
  expect tab.texts(css("#aqua .muted")) == ["$26 short"]
  tab.click("Books")
  expect tab.texts(css(".stats :is(dt, dd)")) == [
    "You began with", "$60", "Profit on runs", "$94", "At the supplier", "−$180",
    "Cans sold", "$90", "In the till", "$64",
  ]
  expect tab.count(css("tbody tr")) == 1
}

test "an ink that's sold leaves the run, and the others keep their order" {
  set_time_limit(2m)
  tab = open_with_aqua()
  tab.click("Press room")
  plan(tab, [], ["Blue", "Aqua", "Yellow"])
  expect bill(tab) == ["−$15", "−$30", "−$36", "$0", "−$81"]
  sell(tab)
  tab.click("Press room")
  expect tab.texts(css(".layer .ink-name")) == ["Blue", "Yellow"]
  expect bill(tab) == ["−$15", "−$20", "−$18", "$0", "−$53"]
}

test "the drum and the wall keep an ink that's sold" {
  set_time_limit(2m)
  tab = open_with_aqua()
  click_each(tab, ["Press room", "Put on sheet: {suds}"])
  plan(tab, [], ["Pink", "Aqua"])
  click_each(tab, ["Run the press", "Open for day 3", "Wall", "{suds}, ordered on day 1"])
  expect standing(tab) == ["3", "$37", "★ 5"]
  before = save_print(tab).body
  tab.click("Close")
  sell(tab)
  tab.reload()
  expect standing(tab) == ["3", "$82", "★ 5"] and tab.is_visible("The drum holds Aqua")
  click_each(tab, ["Wall", "{suds}, ordered on day 1"])
  expect tab.texts(css("dialog :is(.stamp, .gap)")) == ["Satisfied", "3.3", "2.8", "7.4"]
  expect save_print(tab).body == before
}

test "a yes in each of two tabs sells the can once" {
  set_time_limit(2m)
  has_heard = each(false, true)
  tab = open_with_aqua()
  tab.click(sell_aqua)
  if has_heard { sell(open_tab("/")) } else { behind_its_back(tab, other => sell(other)) }
  tab.click(yes)
  expect standing(tab)[1] == "$109" and tab.is_visible(nothing_sold)
  tab.reload()
  expect standing(tab)[1] == "$109"
}

test "a double click on Buy, on Sell or on the yes does one thing" {
  set_time_limit(2m)
  tab = open_before_buying()

  // Sell appears under the right end of Buy.
  buy = tab.bounding_box("Buy Aqua for $90")
  tab.point_at("Buy Aqua for $90", buy.width - 5.0, buy.height / 2.0)
  tab.double_click("Buy Aqua for $90")
  expect tab.bounding_box(sell_aqua).x < buy.x + buy.width - 5.0
  expect standing(tab)[1] == "$64" and tab.count(css("dialog")) == 0
  tab.double_click(sell_aqua)
  expect standing(tab)[1] == "$64" and tab.count(css("dialog")) == 1
  tab.double_click(yes)
  expect standing(tab)[1] == "$109" and tab.count(css("dialog")) == 0
}

test "all nine cans can be sold, and nothing else" {
  set_time_limit(2m)
  cans = [
    ("Aqua", 90, 45), ("Orange", 120, 60), ("Violet", 160, 80), ("Emerald", 190, 95),
    ("Midnight", 230, 115), ("Peach", 260, 130), ("Scarlet", 300, 150), ("Lilac", 340, 170),
    ("Gold", 400, 200),
  ]
  tab = open_with_windfall(2440)
  click_each(tab, ["Supplier", "Buy the twin press for $320"])
  for can in cans { tab.click("Buy {can.0} for ${can.1}") }
  expect standing(tab)[1] == "$90" and tab.count(css(".wares button[aria-label^=Sell]")) == 9
  for can in cans {
    tab.click("Sell {can.0} for ${can.2}")
    tab.click(yes)
  }

  expect tab.count(css(".wares button[aria-label^=Sell]")) == 0
  expect tab.has_text(css("#twin"), "Yours")
  tab.click("Books")
  expect tab.texts(css(".stats dd")) == ["$60", "$2,440", "−$2,410", "$1,045", "$1,135"]
  tab.click("Press room")
  expect tab.texts(css(".cans button")) == ["Yellow", "Pink", "Blue"]
}

test "a can that a proposal needs says so, and can be sold once that has lapsed" {
  set_time_limit(2m)
  tab = open_supplier(shop_that_needs_aqua())
  expect tab.texts(css(".needed")) == ["{mesmo} has a proposal that needs it today."]
  expect tab.texts(css(".wares button:disabled")) == ["Sell for $45"]
  tab.click("Press room")
  close_early(tab)
  tab.click("Supplier")
  expect tab.count(css(".needed, .wares button:disabled")) == 0
}

test "a can that two standing orders need names the one that ends last" {
  set_time_limit(2m)
  jobs = flyers(2)
  var shop = stocked_shop(jobs)
  expect shop.accept(jobs[1].id)
  for job in jobs {
    print_jobs(edit shop, [job], [:yellow, :aqua])
    sign_all(edit shop)
  }

  tab = open_supplier(shop)
  expect tab.texts(css(".needed"))
    == ["Orbit Rink has a standing order that needs it through day 9."]
  expect tab.is_disabled(sell_aqua)
}

test "a can that a standing order and a proposal both need names the standing order" {
  set_time_limit(2m)
  var shop = stocked_shop(opening_offers())
  expect shop.accept(lolly_job.id)
  print_jobs(edit shop, [mesmo_job], [:yellow, :blue, :aqua])
  sign_all(edit shop)
  print_jobs(edit shop, [lolly_job], [:yellow, :pink, :aqua])
  tab = open_supplier(shop)
  expect tab.texts(css("#aqua .needed"))
    == ["{mesmo} has a standing order that needs it through day 8."]
  click_each(tab, ["Press room", "Sign with {lolly}", "Supplier"])
  expect tab.texts(css("#aqua .needed"))
    == ["{lolly} has a standing order that needs it through day 9."]
}

test "a yes sells nothing if another tab has meanwhile made the can needed" {
  set_time_limit(2m)
  tab = open_supplier(stocked_shop(flyers(1)))
  tab.click(sell_aqua)
  behind_its_back(tab, other => {
    plan(other, [mesmo], ["Yellow", "Aqua"])
    other.click("Run the press")
  })

  tab.click(yes)
  expect standing(tab)[1] == "$991" and tab.is_visible(nothing_sold) and tab.is_disabled(sell_aqua)
}

test "a yes doesn't sell a can that another tab has sold and bought again" {
  set_time_limit(2m)
  tab = open_with_aqua()
  tab.click(sell_aqua)
  other = open_tab("/")
  sell(other)
  other.click("Buy Aqua for $90")
  tab.click(yes)
  expect standing(tab)[1] == "$19" and tab.has_text(css("#aqua"), "Yours")
  expect tab.is_visible(nothing_sold)
  tab.click("Books")
  expect tab.texts(css(".stats dd"))[3] == "$45"
  sell(tab)
  expect standing(tab)[1] == "$64" and tab.texts(css("#aqua button")) == ["Buy for $90"]
}

test "a yes still sells the can after another tab has closed early" {
  set_time_limit(2m)
  tab = open_with_aqua()
  tab.click(sell_aqua)
  close_early(open_tab("/"))
  tab.click(yes)
  expect standing(tab)[..2] == ["3", "$109"] and not tab.is_visible(nothing_sold)
}

type Meanwhile = sell_aqua | buy_aqua | sell_orange | buy_violet | close_early | start_over

// Returns true if a can left the shelf. The new shop has just the same cans and books.
fn Meanwhile.happen_to(self, edit shop: Shop) -> Bool {
  match self {
    :sell_aqua => return shop.sell_ink(:aqua)
    :sell_orange => return shop.sell_ink(:orange)
    :buy_aqua => _ = shop.buy_ink(:aqua)
    :buy_violet => _ = shop.buy_ink(:violet)
    :close_early => shop.close_early()
    :start_over => {
      shop = shop_with_two_cans()
      edit_save(edit shop, save => save.seed += 1)
      return true
    }
  }

  false
}

fn shop_with_two_cans() -> Shop { stocked_shop([], bought: [:aqua, :orange]) }

test "whatever happens meanwhile, a yes sells the can exactly when none has left the shelf" {
  set_time_limit(2m)
  first = each(Meanwhile.all)
  tab = open_shop(shop_with_two_cans())
  for second in Meanwhile.all {
    var shop = shop_with_two_cans(), has_one_left = false
    tab.store(:local, "shop", json.encode(shop))
    tab.reload()
    click_each(tab, ["Supplier", sell_aqua])
    for event in [first, second] {
      if event.happen_to(edit shop) { has_one_left = true }
      tab.store(:local, "shop", json.encode(shop), is_heard: event == first)
    }

    tab.click(yes)
    if not has_one_left { expect shop.sell_ink(:aqua) }
    expect tab.is_visible(nothing_sold) == has_one_left
    expect saved_shop(tab) == shop
  }
}
