# Three Inks and a Press

A game about a shop that prints dizzying spiral posters with a few transparent inks. Every ink
costs a pass and a wash, so the profit is in finding jobs that can share a sheet.

1. **Accept** jobs at the counter, and **put them on the sheet**.
2. **Pick the inks**, and drag them into order. The sheet, each client's verdict and the bill follow
   as you go.
3. **Run the press**, which takes the day. Spend the profit on rarer inks or a twin press.
4. **Sign** the standing orders that delighted clients propose, and save other jobs for their days.
5. At 90 stars the museum orders a mural. Print it to win.

Finished posters hang on the wall, where you can spin one, compare it with its order, or save it as
a PNG. The game is saved in the browser after every move, and a crash of the browser keeps every
move that's two seconds old.

It's written in Stet.

    stet run --watch       # serves it at http://127.0.0.1:8080
    stet test --scripts    # needs Node 22.15 or later, and Chromium
    stet prove

## The rules

- **Overprinting.** Paper is white. For each of red, green and blue, an ink over a color gives
  `ink × (0.84 × under + 0.16 × 255) / 255`, to the nearest whole number, with a half rounded up. So
  order matters a little.
- **Matching.** Each color is printed with the closest overprint of the run's inks, counting bare
  paper. A gap is the distance in Oklab times 100, rounded to a tenth, which is the figure shown.
- **Verdicts.** If any gap is over the tolerance, the client pays nothing, and you lose 2 stars.
  Otherwise you get the fee and a star, or 2 stars and a 25% tip if every gap is within half of it.
  The tip is rounded down to a dollar.
- **Costs.** A run is one sheet at $15, $10 for each pass and $18 for each wash. It takes up to five
  inks and eight cells of posters. The twin press prints two inks in a pass. Nothing is printed on
  credit, not even a reprint, so the till is never negative.
- **Drums.** Each pass takes the next ink, or the next two, and lays them in the order that was
  chosen, whichever drums they're on. An ink that's on a drum when its pass begins stays there, and
  needs no wash. If it's on both, it uses A. The pass's other inks take the drums that remain, A
  first, and are washed on, even onto a new drum. An idle drum keeps its ink.
- **Days.** A run takes the day, and so does closing early. Four offers come each day, and last that
  day. Each is due one to three days later, and can still be printed on the day that it's due.
- **Tickets.** If any run of up to five owned inks would satisfy the client, the ticket says "Try",
  and gives one with the fewest inks, in an order that works. Otherwise it calls for the cheapest
  cans, which are chosen among runs of up to three inks, or up to five for the museum. The supplier
  marks those cans as "Wanted". If none of those runs would do, which takes an edited save, the
  ticket says so.
- **The docket** has six places, and each job that's missed costs a star. A day's stars are added
  up, and then stop at 0.
- **Handing back.** On the day of its offer, and no later, a job can be handed back for free, even
  from the sheet. It's then on offer again.
- **Proposals.** On the day after a poster delights its client, they propose a standing order for
  it, besides the four offers. Reprints and the mural bring none, and nor does a client whose
  standing order is still running that morning. A client who was delighted more than once proposes
  the poster with the highest fee, or on a tie the one offered first. A proposal lasts that day, and
  ignoring it is free.
- **Signing** is free and final. A shop can hold two standing orders. Each takes one of the docket's
  places from signing until it ends, and its reprints use that place.
- **Reprints** join the docket two, four and six days after signing, are due that day, and can't be
  handed back. Each has the first poster's format, design and fee, and asks for the colors that were
  really printed on it, within half of its tolerance, rounded down to a tenth. Otherwise it's an
  ordinary job.
- **A standing order ends** with its third reprint, which also pays a bonus of twice the fee unless
  it's rejected. There's no tip on the bonus, and it can help to pay that run's bill. A reprint
  that's rejected or missed ends the order with no bonus, and costs 2 stars more than usual.
- **The diary** shows each standing order's remaining days, colors, hint and bonus. It and the
  proposals mark each day on which two reprints would fall. Only signed orders count toward that.
- **The preview.** Once an ink is picked, every ticket shows its gaps and its verdict, and the bill
  shows how the till and the stars will really change. An ink that no poster on the sheet uses is
  marked, unless the sheet is empty, and is still charged.
- **Buying.** A shop starts with $60, the first three inks below and a press with one drum. A can
  never runs out. The twin press costs $320, and adds a second drum. The first keeps its ink.
- **Selling.** The supplier buys back a can that was bought, for half of its price, after a yes.
  That costs no stars and doesn't take the day, and the can is for sale again at its full price. The
  ink leaves today's run, and the others keep their order. The jobs, the drums and the wall stay as
  they are. The first three inks and the twin press can't be sold.
- **Cans that are needed.** A can can't be sold while it's in the first poster's run of a standing
  order or of one of today's proposals, even if none of it landed on that poster, or the proposal
  can't be signed. The supplier says who needs it, and for how long.
- **The books** have a row for each run. "At the supplier" is all that was ever bought, and "Cans
  sold" is all that sales have brought in. A sale is no part of a run's profit.
- **The wall** keeps the last 48 posters, rejected or not.
- **Ranks** follow the stars, down as well as up. Each of the first four brings its own clients, and
  the fashion reaches further down the list of inks.
- **The mural.** On each day that begins at 90 stars or more, the museum makes the fourth offer,
  unless its mural is on the docket or the game is won. The mural fills a sheet, pays $900, allows a
  gap of 3.5 and is due in three days. It wins the game unless the museum rejects it, and the shop
  stays open afterward.

| Ink | Red, green, blue | Price |
|-|-|-:|
| Yellow | 255, 226, 20 | owned |
| Pink | 255, 84, 168 | owned |
| Blue | 20, 150, 224 | owned |
| Aqua | 120, 228, 226 | $90 |
| Orange | 255, 140, 36 | $120 |
| Violet | 150, 96, 232 | $160 |
| Emerald | 0, 186, 130 | $190 |
| Midnight | 34, 36, 92 | $230 |
| Peach | 255, 190, 164 | $260 |
| Scarlet | 232, 28, 56 | $300 |
| Lilac | 204, 176, 255 | $340 |
| Gold | 196, 156, 62 | $400 |

| Rank | From | The fashion reaches |
|-|-:|-|
| Cellar press | 0 stars | Orange |
| Back-street shop | 10 stars | Emerald |
| High-street studio | 28 stars | Peach |
| Gallery printer | 55 stars | Gold |
| Master printer | 90 stars | Gold |

The brief and the tickets left these open, and I decided them:

- A run may be printed though a client will reject it, after a warning. That job is then gone.
- A yes to printing or closing early counts only for the day, the run, the missed jobs and the
  change in stars that it was asked about. If another tab changes any of those first, nothing is
  printed and the day goes on.
- The bill comes out of the till and the run's own fees, and waiting is free. Two offers a day can
  be printed from the shelf, so an empty till doesn't end the game.
- The diary's remaining days include today.
- A yes to a sale sells nothing if another tab has meanwhile sold any can, even one that it then
  bought again, or has started a new shop. Nor does it if a standing order or a proposal has come to
  need the can. The page says so. No other move voids the yes.

## The screen

- **Display modes.** The page is always light, and refuses a browser's automatic dark theme. Under
  high contrast, text follows the browser, while swatches, dots, cans, drums and pictures keep their
  colors. A can that's picked then has the highlight's color behind it.
- **Pictures come back by themselves** whenever the browser has reset its graphics.
- **A run is printed in view.** In any window of at least 320 pixels each way, the whole sheet and
  "Skip" show without scrolling, so a low window has a smaller sheet. The results then begin with
  the sheet in view, even when reduced motion leaves out the passes.

## Saving

Each move is saved in the browser's local storage, which a crash can set back by a minute. So the
shop is also backed up to a file that the browser keeps, and a page that opens with an older shop
than that puts the backup in its place.

## Known limits

- Stet's pages are experimental, and the game has been tried only in Chromium.
- Colors aren't true in every display mode. If Chromium's darkening is forced on while the device
  prefers light, as with `--enable-features=WebContentsForceDark`, Yellow's swatch is (65, 47, 0).
- The keyboard doesn't reach the swatches' tooltips. Only a pointer or a screen reader finds out
  which inks make a swatch, and only a pointer does at the supplier. No move depends on it.
- A double click on "Skip" can close the results.
- A refused "Close the shop" gets no notice.
- Except for the museum, a hint may call for dearer cans than a run of four or five inks would need.
- If two tabs save within a few milliseconds of each other, one of the two moves may be lost.
- A crash can lose a move that's under two seconds old, or older if the disk stalls for longer.
- After a crash, the older shop shows until the backup has been read, which takes about a twentieth
  of a second. A move that's made on it meanwhile is undone.
- If the browser refuses to write or read the backup, as on a full disk, a crash can still lose a
  minute of moves, with no notice. The same goes for a tab that was opened before there were
  backups.

## What's proved

`stet prove` checks these for every input, though it doesn't rule out a crash. They rest on three
things that are only tested: how the gap between two colors is measured, that each button makes the
right move and saves its result, and that the screen shows what the rules worked out.

**Colors**

- An ink over a color follows the formula above, rounding included.
- Each printed color is made by the run's inks, in the order of its passes, and no other choice
  among them has a smaller gap.
- A poster's picture has a layer for each ink of its run, and together they give each area the color
  that the client judged. Painting those layers is only tested.
- A poster is rejected exactly when a color is outside the tolerance. Then it earns nothing, and
  otherwise it earns its fee, with the tip exactly when every color is within half of the tolerance.

**Money**

- A bill has one sheet, just enough passes, and one wash for each change of a drum's ink, at the
  prices above. Each drum keeps the last ink that it printed, even when the twin press is bought.
- On the twin press, each ink goes on the drum that the rules give it. For the same runs, one after
  another, it never charges more for any of them than the old press would.
- The press runs exactly when the run is still the one that was previewed, has a poster and an ink,
  and can be paid for. A refused run changes nothing.
- A run adds its posters' payments and bonuses to the till, and takes out one bill. The books get
  that row, the posters go on the wall, and the sheet is left empty.
- A run changes the till and the stars by just what was previewed.
- A job is paid at most once. A run pays only for the jobs on the sheet, each once, and no move
  brings them back.
- The till always equals the $60 that it began with, plus each run's profit, less purchases, plus the
  cans sold. It's never negative, and only a run, a purchase or a sale touches it.
- An ink or the twin press can be bought exactly when it's affordable and not yet owned, at its
  price.
- A can can be sold exactly when it's on the shelf, isn't one of the first three, and isn't in the
  first poster's run of a standing order or a proposal. A refused sale changes nothing.
- A sale pays exactly half of the can's price, which the books count only under "Cans sold". The can
  leaves the shelf, so it can't be sold twice. It leaves today's run too, where the other inks keep
  their order. Nothing else changes.
- A yes to a sale sells only the can that the shop had when it was asked. Once that can has left the
  shelf, the yes changes nothing, whatever is bought later. It sells a can that's free to sell so
  long as nothing has been sold meanwhile. Shops are told apart by a random number out of a billion,
  and that the page notes the shop as it asks is only tested.
- Buying and selling cans never makes a shop richer, counting its cans at what they'd sell for.
- A run has at most five inks, which are all owned, and none is used twice. Its posters add up to at
  most eight cells.

**Jobs and stars**

- A job can be accepted exactly when it's on offer and the docket has a free place. It can go on
  the sheet exactly when it's accepted and fits, and be handed back only on the day of its offer.
  None of these moves another job.
- A job leaves the docket only by being printed, handed back or missed. A run, or closing early,
  leaves each other job on the docket as it was, unless it was due.
- Stars change only as a day ends, by each verdict, by one for each job that's missed, and by two
  more for a reprint that's missed or rejected. They stop at 0, and the rank follows the table.
- Each day begins with four new offers, due in one to three days. The museum makes one exactly when
  the rules say, and never has two murals on order.
- The game is won exactly when a run has a poster for the museum that isn't rejected. It stays won.

**Standing orders**

- Each morning's proposals are just those that the rules give for yesterday's posters, with at most
  one for a client.
- A proposal can be signed exactly when it's today's, fewer than two orders are running and the
  docket has a free place. Signing is free, and can't be taken back.
- Ordinary jobs and standing orders never take more than six places, so a reprint always has room.
- Each morning the docket gets one reprint for each order that's due, on the terms above, and has no
  others. None can be handed back, and like any job, each is paid at most once.
- An order ends after its third reprint's day, or sooner exactly when a reprint is missed or
  rejected.
- A poster pays a bonus exactly when it's a third reprint that isn't rejected. That an order pays
  its bonus only once in a whole game is only tested.
- The shop always owns the inks that printed a standing order's first poster. In the same order,
  they match each of a reprint's colors as well as that very color would. That the gap is then 0.0
  is only tested. The run still has to be paid for, so a shop that's short of money can miss it.

**Hints**

- A hint is a run of up to five different inks that satisfies its client.
- If any run of owned inks would satisfy the client, the hint is one of those, with the fewest inks.
- Otherwise, if any run of up to three inks would do, or five for the museum, the hint calls for the
  cheapest cans among those runs. For other clients, a run of four or five may need cheaper cans.

**The page.** These rest on Stet's experimental model of a page. They don't cover two tabs that save
within a few milliseconds of each other, when the browser may lose one of the two moves.

- A shop is replaced by a new one only after a yes to that question, unless its save can't be read
  (below). That leaves out putting a backup back. What's in one, and that it's used only when it's
  newer, are only tested.
- No move takes back a day, a run, the twin press or a win, and only selling a can takes it away.
- Closing early, missing a job and printing a poster that will be rejected each take a yes.
- Selling a can takes a yes to a question that names the ink and the sum.
- Whatever another tab has done meanwhile, "Run the press" and "Close early" never end a different
  day, print a different run or miss more jobs than when they were pressed. That the warning lists
  those jobs is only tested.
- A saved PNG is painted from the poster as printed, and not as ordered.

## What's checked as it runs

A save is checked as it's read, against the claims on its types: its books have to add up, and it
has to keep the limits on the docket, the diary, the sheet and the inks. One that fails, or can't be
read, gives way to a new shop, and the page says so. The first move replaces it, and leaves a copy
of its text in the browser's storage as `shop.unread`. One that was edited by hand and passes is
believed.

## What's only tested

- Everything on the screen. Page tests read back the tickets, gaps, bills, warnings and books, and
  the canvases' pixels with up to five inks. They try double clicks, reloads, and a second tab whose
  save hasn't been heard of yet. The canvas really lays one plate over another, slightly out of
  register, and rounds each one. The tests allow it 2 in 255.
- The screen's colors in every room and dialog, under the automatic dark theme and both kinds of
  high contrast, as Chromium emulates them.
- That every picture comes back after Chromium's GPU process is ended, again and again.
- Which days are marked as shared, which inks as unused, and who is said to need a can.
- In the busiest shop, the profit and "Run the press" are in view at 1366 × 768, and the sheet's
  verdicts stay in view with the inks at 390 × 800.
- A run of one to six posters is in view as it's printed, in windows from 320 × 320 up, and all of
  its results can be scrolled to.
- The gap between two colors, against values that were worked out separately.
- The inks' colors and prices, and the mural's terms, against the rules above.
- Picking inks and putting them in order. Random games compare these, and all the other moves, with
  a plain model of the rules.
- Posters never overlap, on every possible sheet.
- What's in an offer: its client, fee and colors, and the fashion. Every offer can be printed with
  some inks, a shop with an empty till soon makes a profit, and a simple player wins six sample
  games in 14 to 59 days, without signing anything.
- A saved PNG's stripes, and the color of the lettering in it.
- Which hint is given when several tie.
- A save reads back as it was, and one from the first release can still be played.
- What a crash keeps. Page tests set local storage back after several kinds of move, and
  test/crash.mjs kills a real Chromium. A power cut hasn't been tried.

Opening a day, or the supplier, has to take under half a second on any shelf. No test times that,
but `stet profile site/src/tickets.tests --only "ten jobs"` does, for the hardest shop that we know
of. There a day opens in about 0.25 s, and the supplier in 0.07 s. `--only "six proposals"`
times the day with the most proposals, which opens in about 0.35 s. `--only "selling the can"` times
the sale that changes the most hints, which takes about 0.2 s.

Nothing reads back the words of a poster's lettering.

## The code

It's all in site/src. rules/ has the game, with no vars or views, and shop.stet ties it together.
art/ has the spirals' geometry and the canvas. game.stet holds the saved shop, which it changes by
the moves in rules/move.stet, and views/ draws it. backup.stet keeps the copy for after a crash. The
scripts in test/ drive a real Chromium, for what a page test can't do to a browser.

It uses Stet's look, icons, tabs, dialogs, toasts and tooltips, extra/sortable for the passes, and
extra/data_table for the books. It leaves out widgets/shortcuts, since every move is one button that
the keyboard can reach. The bill is a plain list and not a data table, since it's a short sum.
The save doesn't use storage's `:unsent` area, since tabs of earlier releases wouldn't share it.
