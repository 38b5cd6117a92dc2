// Reading and signing the proposals for standing orders.
import test_tabs { BrowserTab, css, open_tab }
import ./pixels { expect_swatches }
import ./playing {
  accept, behind_its_back, click_each, close_early, lolly, mesmo, open_shop, plan, standing, suds,
}
import ./rules/job { Job }
import ./rules/offers { opening_offers }
import ./rules/samples {
  after_printing, courted_shop, flyers, lolly_job, mesmo_job, print_jobs, sample_job, stocked_shop,
  suds_job,
}

with test_tabs

fn open_courted() -> BrowserTab { open_shop(courted_shop()) }

test "each delighted client proposes a standing order for a day, and ignoring it is free" {
  set_time_limit(2m)
  tab = open_tab("/")
  plan(tab, [mesmo, lolly], ["Yellow", "Pink", "Blue"])
  tab.click("Run the press")
  tab.reload()
  expect standing(tab) == ["2", "$154", "★ 4"] and tab.count(css("#counter .job")) == 4
  expect tab.texts(css("#proposals :is(.fee, .terms, .tolerance b, .day)")) == [
    "$60", "Banner, $120 bonus", "4.5", "4", "6", "8",
    "$95", "Broadsheet, $190 bonus", "5.0", "4", "6", "8",
  ]
  expect_swatches(tab, "#proposals li:first-child .dab", [
    "255, 226, 20", "20, 136, 51", "20, 150, 224",
  ])
  expect_swatches(tab, "#proposals li:last-child .dab", [
    "255, 84, 168", "255, 226, 20", "255, 76, 38", "255, 255, 255",
  ])
  expect tab.texts(css(".penalty")) == List.filled(
    2,
    "A missed or rejected reprint ends it, with no bonus, and costs 2 extra stars.",
  )
  close_early(tab)
  expect standing(tab) == ["3", "$154", "★ 4"] and tab.count(css("#proposals, #diary .job")) == 0
}

test "a signed order goes in the diary, and the days that another would share are marked" {
  tab = open_courted()
  expect tab.count(css(".shared")) == 0
  tab.click("Sign with {mesmo}")
  expect tab.texts(css("#proposals .shared")) == ["4", "6", "8"]
  expect tab.count(css("#diary .shared")) == 0
  tab.click("Sign with {lolly}")
  tab.reload()
  expect tab.texts(css("#diary .shared")) == ["4", "6", "8", "4", "6", "8"]
  expect tab.texts(css("#diary :is(.bonus, .ink-name)"))
    == ["$120 bonus", "Yellow", "Blue", "$190 bonus", "Yellow", "Pink"]
  expect_swatches(tab, "#diary li:first-child .dab", [
    "255, 226, 20", "20, 136, 51", "20, 150, 224",
  ])
  expect standing(tab) == ["2", "$154", "★ 4"] and tab.count(css("#proposals, #docket .job")) == 0
}

test "once an ink is picked, the proposals and the diary show their gaps and verdicts" {
  tab = open_courted()
  tab.click("Sign with {mesmo}")
  plan(tab, [], ["Blue", "Pink", "Yellow"])
  expect tab.texts(css("#diary :is(.stamp, .gap)")) == ["Rejected", "0.0", "5.1", "0.0"]
  expect tab.texts(css("#proposals :is(.stamp, .gap)")) == ["Satisfied", "0.0", "0.0", "4.2", "0.0"]
}

test "two standing orders and four jobs fill the docket" {
  set_time_limit(2m)
  tab = open_courted()
  for client in [mesmo, lolly] { tab.click("Sign with {client}") }
  for job in courted_shop().jobs.at(:offered) { tab.click("Accept {job.client.label}") }
  expect tab.texts(css("#places, #held")) == ["6 of 6", "(2 for the diary)"]
  close_early(tab)
  expect tab.count(css(".offers button:disabled")) == 4
}

test "a proposal says that it can't be signed with six jobs on the docket" {
  jobs = flyers(6)
  var shop = stocked_shop(jobs)
  for job in jobs { expect shop.accept(job.id) }
  print_jobs(edit shop, jobs[..1], [:yellow])
  tab = open_shop(shop)
  expect not tab.is_disabled("Sign with {mesmo}") and tab.count(css(".refusal")) == 0
  tab.click(css(".offers li:first-child button"))
  expect tab.is_disabled("Sign with {mesmo}")
    and tab.texts(css(".refusal")) == ["Your docket is full."]
}

test "a proposal says that it can't be signed with two standing orders running" {
  tab = open_shop(after_printing(flyers(3)))
  for client in [mesmo, lolly] { tab.click("Sign with {client}") }
  expect tab.is_disabled("Sign with Orbit Rink") and tab.texts(css("#places")) == ["2 of 6"]
  expect tab.texts(css(".refusal")) == ["You already hold 2 standing orders."]
}

test "with the diary and the docket both full, a proposal names only the diary" {
  set_time_limit(2m)
  var shop = stocked_shop(opening_offers())
  print_jobs(edit shop, [mesmo_job, lolly_job, suds_job], [:yellow, :aqua, :pink, :blue])
  tab = open_shop(shop)
  click_each(tab, ["Sign with {mesmo}", "Sign with {lolly}"])
  accept(tab, shop.jobs.at(:offered).map(job => job.client.label))
  expect tab.texts(css("#places")) == ["6 of 6"] and tab.is_disabled("Sign with {suds}")
  expect tab.texts(css(".refusal")) == ["You already hold 2 standing orders."]
  expect tab.has_text(css("#counter"), "Your docket is full, so print something first.")
  expect not tab.has_text(css("#counter"), "In fashion:")
}

test "a client who's delighted twice proposes the dearer poster, with the tolerance rounded down" {
  gown = Job { ..sample_job(tolerance: 45), client: :couturier, fee: 80 }
  tab = open_shop(after_printing([gown, Job { ..gown, id: 2, fee: 136 }]))
  expect tab.texts(css("#proposals :is(h3 span, .bonus, .tolerance b)"))
    == ["Maison Tourbillon", "$136", "$272 bonus", "2.2"]
}

test "a double click doesn't sign the proposal that slides under the pointer" {
  tab = open_courted()
  tab.double_click("Sign with {mesmo}")
  expect tab.texts(css("#diary .fee")) == ["$60"]
}

test "a tab that's behind can't sign a proposal twice, or once it has lapsed" {
  has_lapsed = each(false, true)
  tab = open_courted()
  behind_its_back(tab, other => if has_lapsed {
    close_early(other)
  } else {
    other.click("Sign with {mesmo}")
  })

  tab.click("Sign with {mesmo}")
  tab.reload()
  expect tab.count(css("#diary .job")) == if has_lapsed { 0 } else { 1 }
}
