# Three Inks and a Press

This is a browser game about a shop that prints dizzying spiral posters with a few transparent inks.
The inks make new colors where they overlap, and each client wants colors that you can't quite make.
Every ink adds to the bill, so the profit is in finding jobs that can share a sheet. Good posters
earn stars, and enough stars bring the museum, whose mural wins the game.

The game is written in Stet. It needs Node 22.15 or later, and its tests need Chromium.

    stet run --watch       # serves the game at http://127.0.0.1:8080
    stet test --scripts    # runs the tests
    stet prove             # proves the claims

## Your first day

1. At the counter, press **Accept** on The Great Mesmo and on Lolly's Sweets. Their tickets move to
   your docket, which holds the jobs that you've taken on.
2. Press **Put on sheet** on both.
3. Under "Inks", pick **Yellow**, **Pink** and **Blue**, in that order. Both tickets now say
   "Delighted". The bill has $99 of costs and $193 of fees and tips, for a profit of $94.
4. Press **Run the press**, watch the three passes, and press **Open for day 2**.

Day 2 opens with $154 and 4 stars. Both clients now propose standing orders, which you can sign for
steady work, and you can afford a can of Aqua at the supplier. Your posters hang on the wall, where
you can spin one, compare it with what was ordered, or save it as a PNG.

## The rules

### Colors

- **Overprinting.** Paper is white. For each of red, green and blue, an ink over a color gives
  `ink × (0.84 × under + 0.16 × 255) / 255`, to the nearest whole number, with a half rounded up. So
  the order of the inks matters a little.
- **Gaps.** The gap between two colors is their distance in Oklab times 100, rounded to a tenth,
  which is the figure shown. A job's tolerance is the largest gap that its client will take.
- **Matching.** Each color is printed with the closest overprint of the run's inks, counting bare
  paper.
- **Verdicts.** A client rejects a poster if any gap is over the tolerance, and pays nothing.
  Otherwise they're satisfied, and pay the fee. If every gap is within half of the tolerance,
  they're delighted, and add a 25% tip, rounded down to a dollar.

### Jobs

- **Offers.** Four offers come each day, and last that day. Each is due one to three days later, and
  can still be printed on the day that it's due.
- **The fashion.** Two of a day's offers can be printed from your shelf, so an empty till doesn't
  end the game. The others follow the inks in fashion, which the counter names from day 2 on,
  unless the docket is full.
- **The docket** has six places, and accepting a job takes a free one. A job stays there until it's
  printed or handed back, or is missed at the end of the day that it's due.
- **Handing back.** On the day of its offer, and no later, a job can be handed back for free, even
  from the sheet. It's then on offer again.
- **Hints.** If any run of owned inks would satisfy the client, the ticket says "Try", and gives one
  with the fewest inks, in an order that works. Otherwise it calls for the cheapest cans, which are
  chosen among runs of up to three inks, or up to five for the museum. The supplier marks those cans
  as "Wanted". If none of those runs would do, which takes an edited save, the ticket says so.

### The press

- **A run** prints one sheet, with up to eight cells of posters and up to five different inks from
  your shelf. It needs at least one poster and one ink. It ends the day, and its jobs are then gone,
  even if they were rejected.
- **Closing early** ends the day with nothing printed, and costs no money.
- **The bill** is $15 for the sheet, $10 for each pass and $18 for each wash. It comes out of the
  till and what the run itself earns. Nothing is printed on credit, not even a reprint.
- **Drums.** Each pass takes the next ink, or the next two on the twin press, and lays them in the
  order that was chosen, whichever drums they're on. An ink that's on a drum when its pass begins
  stays there, and needs no wash. If it's on both, it uses A. The pass's other inks take the drums
  that remain, A first, and are washed on, even onto a new drum. An idle drum keeps its ink.
- **The preview.** Once an ink is picked, every ticket shows its gaps and its verdict, and the bill
  shows how the till and the stars will really change. An ink that no poster on the sheet uses is
  marked, unless the sheet is empty, and is still charged.
- **The wall** keeps the last 48 posters, rejected or not.

### Standing orders

- **Proposals.** On the day after a poster delights its client, they propose a standing order for
  it, besides the day's offers. Reprints and the mural bring none, and nor does a client whose
  standing order is still running that morning. A client who was delighted more than once proposes
  the poster with the highest fee, or on a tie the one offered first. A proposal lasts that day, and
  ignoring it is free.
- **Signing** is free and final. A shop can hold two standing orders. Each takes one of the docket's
  places from signing until it ends, and its reprints use that place.
- **Reprints** join the docket two, four and six days after signing, are due that day, and can't be
  handed back. Each has the first poster's format, design and fee, and asks for the colors that were
  really printed on it, within half of its tolerance, rounded down to a tenth. Otherwise it's an
  ordinary job.
- **Ending.** A standing order ends with its third reprint, or sooner if a reprint is rejected or
  missed.
- **The bonus** is twice the fee, and comes with a third reprint that isn't rejected. It earns no
  tip, and it can help to pay that run's bill.
- **The diary** shows each standing order's colors, hint, bonus and remaining days, including today.
  It and the proposals mark each day on which two reprints would fall. Only signed orders count
  toward that.

### Money

- **Buying.** A shop starts with $60, the first three inks below and a press with one drum. The
  supplier sells the other inks, and a can never runs out. The twin press costs $320, and adds a
  second drum. The first keeps its ink.
- **Selling.** The supplier buys back a can that was bought, for half of its price. That costs no
  stars and doesn't take the day, and the can is for sale again at its full price. The ink leaves
  today's run, and the others keep their order. The jobs, the drums and the wall stay as they are.
  The first three inks and the twin press can't be sold.
- **Cans that are needed.** A can can't be sold while it's in the first poster's run of a standing
  order or of one of today's proposals, even if none of it landed on that poster, or the proposal
  can't be signed. The supplier says who needs it, and for how long.
- **The books** have a row for each run. "At the supplier" is all that was ever bought, and "Cans
  sold" is all that sales have brought in. A sale is no part of a run's profit.

| Ink | Red, green, blue | Price |
|-|-|-:|
| Yellow | 255, 226, 20 | owned |
| Pink | 255, 84, 168 | owned |
| Blue | 20, 150, 224 | owned |
| Aqua | 120, 228, 226 | $90 |
| Orange | 255, 140, 36 | $120 |
| Violet | 150, 96, 232 | $160 |
| Emerald | 0, 186, 130 | $190 |
| Midnight | 34, 36, 92 | $230 |
| Peach | 255, 190, 164 | $260 |
| Scarlet | 232, 28, 56 | $300 |
| Lilac | 204, 176, 255 | $340 |
| Gold | 196, 156, 62 | $400 |

### Stars and winning

- **Stars** change as a day ends. A satisfied client gives 1, and a delighted one gives 2. A
  rejected poster costs 2, and a missed job costs 1, with 2 more in either case if it's a reprint.
  The day's stars are added up, and the shop's total then stops at 0.
- **Ranks** follow the stars, down as well as up. Each of the first four brings its own clients, and
  the fashion reaches further down the list of inks.
- **The mural.** On each day that begins at 90 stars or more, the museum makes the fourth offer,
  unless its mural is on the docket or the game is won. The mural fills a sheet, pays $900, allows a
  gap of 3.5 and is due in three days. Printing it wins the game unless the museum rejects it, and
  the shop stays open afterward.

| Rank | From | The fashion reaches |
|-|-:|-|
| Cellar press | 0 stars | Orange |
| Back-street shop | 10 stars | Emerald |
| High-street studio | 28 stars | Peach |
| Gallery printer | 55 stars | Gold |
| Master printer | 90 stars | Gold |

### Questions

- **Asking first.** The page asks for a yes before it closes early, prints a run that will miss a
  job or have a poster rejected, sells a can, or starts a new shop.
- **A late yes to ending a day** counts only for the day, the run, the missed jobs and the change in
  stars that it was asked about. If another tab changes any of those first, nothing is printed and
  the day goes on.
- **A late yes to a sale** sells nothing if another tab has meanwhile sold any can, even one that it
  then bought again, or has started a new shop. Nor does it if a standing order or a proposal has
  come to need the can. The page says so. No other move voids the yes.

### Saving

- **Saves and backups.** Each move is saved in the browser's local storage, which a crash can set
  back by a minute. So the shop is also backed up to a file that the browser keeps, and a page that
  opens with an older shop than that puts the backup in its place.
- **A bad save.** A save is checked as it's read. Its books have to add up, and it has to keep the
  limits on the docket, the diary, the sheet and the inks. One that fails, or can't be read, gives
  way to a new shop, and the page says so. The first move replaces it, and leaves a copy of its text
  in the browser's storage as `shop.unread`. One that was edited by hand and passes is believed.

### The screen

- **Display modes.** The page is always light, and refuses a browser's automatic dark theme. Under
  high contrast, text follows the browser, while swatches, dots, cans, drums and pictures keep their
  colors. A can that's picked then has the highlight's color behind it.
- **Pictures** come back by themselves whenever the browser has reset its graphics.
- **Printing in view.** In any window of at least 320 pixels each way, the whole sheet and "Skip"
  show without scrolling, so a low window has a smaller sheet. The results then begin with the sheet
  in view, even when reduced motion leaves out the passes.
- **Speed.** Opening a day, or the supplier, has to take under half a second on any shelf.

## Known limits

- Stet's pages are experimental, and the game has been tried only in Chromium.
- Colors aren't true in every display mode. If Chromium's darkening is forced on while the device
  prefers light, as with `--enable-features=WebContentsForceDark`, Yellow's swatch is (65, 47, 0).
- The keyboard doesn't reach the swatches' tooltips. Only a pointer or a screen reader finds out
  which inks make a swatch, and only a pointer does at the supplier. No move depends on it.
- A double click on "Skip" can close the results.
- A refused "Close the shop" gets no notice.
- Except for the museum, a hint may call for dearer cans than a run of four or five inks would need.
- If two tabs save within a few milliseconds of each other, one of the two moves may be lost.
- A crash can lose a move that's under two seconds old, or older if the disk stalls for longer.
- After a crash, the older shop shows until the backup has been read, which takes about a twentieth
  of a second. A move that's made on it meanwhile is undone.
- If the browser refuses to write or read the backup, as on a full disk, a crash can still lose a
  minute of moves, with no notice. The same goes for a tab that was opened before there were
  backups.

## What's proved

`stet prove` checks what follows for every input, though it doesn't rule out a crash. The proofs
rest on three things that are only tested: how **gaps** are measured, that each button makes the
right move and saves its result, and that the screen shows what the rules worked out. The names in
bold are the rules above.

- Colors follow **overprinting** and **matching**, and payments follow the **verdicts**. A picture's
  layers together give each area the color that the client judged.
- Each day's **offers** have the right number and deadlines. Jobs move just as **the docket** and
  **handing back** allow, and moving one moves no other. A job is paid at most once.
- **Hints** name inks that satisfy the client, and are as short or as cheap as their rule says.
- **A run** keeps to its limits, and a job can go on the sheet exactly when it's accepted and fits.
  The press runs exactly when **a run** and **the bill** allow it, and the run is still the one that
  was previewed. It changes the till and the stars by just what **the preview** worked out, and its
  posters go on **the wall**.
- Each run is charged **the bill** once, with the passes and washes that the **drums** call for. For
  the same runs, one after another, the twin press never charges more than the old press would.
- Standing orders follow **proposals**, **signing**, **reprints** and **ending**, so a reprint
  always has room on the docket. A poster pays **the bonus** exactly when its rule says.
- The shop always owns the inks that printed a standing order's first poster. In the same order,
  they match each of a reprint's colors as well as that very color would. The run still has to be
  paid for, so a shop that's short of money can miss it.
- The supplier follows **buying**, **selling** and the rule on **cans that are needed**.
  Trading never makes a shop richer, counting its cans at what they'd sell for.
- **The books** always add up to the till. It's never negative, and only a run, a purchase or a sale
  touches it. A refused run or sale changes nothing.
- **Stars** follow their rule, and the rank follows the table. **The mural** is offered, and wins,
  exactly when its rule says. There are never two on order, and a game that's won stays won.
- **A late yes to a sale** changes nothing once that can has left the shelf, and sells a can that's
  free to sell if nothing has been sold meanwhile. Shops are told apart by a random number out of a
  billion.

The next four rest on Stet's experimental model of a page. They don't cover two tabs that save
within a few milliseconds of each other.

- The page keeps to **asking first**, and a sale's question names the ink and the sum. A shop is
  replaced with no yes only after **a bad save**, or by a backup.
- No move takes back a day, a run, the twin press or a win, and only selling a can takes it away.
- Whatever another tab has done meanwhile, "Run the press" and "Close early" never end a different
  day, print a different run or miss more jobs than when they were pressed. That the warning lists
  those jobs is only tested.
- A saved PNG is painted from the poster as printed, and not as ordered.

## What's only tested

- Page tests read back the tickets, gaps, bills, warnings and books, the marks in **the preview**
  and **the diary**, and who is said to need a can. They try double clicks, reloads and a second
  tab, and check that the page notes the shop as it asks about a sale.
- They read the canvases' pixels with up to five inks, and a saved PNG's stripes and the color of
  its lettering. The canvas really lays one plate over another, slightly out of register, and rounds
  each one, so the tests allow it 2 in 255. Nothing reads back the lettering's words.
- They try **printing in view** with one to six posters. In the busiest shop, they check that the
  profit and "Run the press" show at 1366 × 768, and the verdicts with the inks at 390 × 800.
- Scripts try the **display modes** in every room and dialog, as Chromium emulates them. They check
  the **pictures** by ending its GPU process, again and again.
- **Gaps** are compared with values that were worked out separately, and a reprint in its first
  run's inks is tested to have gaps of 0.0. The inks' table and the mural's terms are compared with
  this page.
- Random games compare every move with a plain model of the rules. Only tests cover picking inks and
  putting them in order, which hint is given on a tie, and that a standing order pays **the bonus**
  just once in a whole game.
- Every possible sheet is tried, to see that its posters never overlap.
- An offer's client, fee and colors are tested, and so is **the fashion**. In those tests every
  offer can be printed with some inks, a shop with an empty till soon makes a profit, and a simple
  player wins six sample games in 14 to 59 days, without signing anything.
- **Saves and backups** are tested by reading saves back, including one from the first release, by
  setting local storage back or filling it, and by killing a real Chromium. That's the only check on
  what's in a backup and when it's used. A power cut hasn't been tried.

No test checks the **speed**, but `stet profile site/src/tickets.tests --only "ten jobs"` times the
hardest shop that we know of. There a day opens in about 0.25 s, and the supplier in 0.07 s.
`--only "six proposals"` times the day with the most proposals, which opens in about 0.35 s, and
`--only "selling the can"` times the sale that changes the most hints, which takes about 0.2 s.

## The code

The program is in site/src, with its tests beside it.

- rules/ has the game, with no vars or views. Start at shop.stet, which has the shop and what's
  always true of it. Its moves are in rules/shop/, and move.stet lists those that a player can make.
  Spec functions and the tests' models repeat the rules on purpose, so don't merge them with the
  code that they check.
- game.stet gives the views the shop and its moves, and hint_cache.stet gives them the hints.
  saving.stet saves each move, and recovers from a crash.
- views/ draws the page, and art/ has the spirals' geometry and the canvas.
- The tests share the jobs and shops in rules/samples.tests, the steps in playing.tests and the
  checks on colors in pixels.tests. The scripts in the top folder's test/ drive a real Chromium, for
  what a page test can't do to a browser.

The page uses Stet's look, icons, tabs, dialogs, toasts and tooltips, extra/sortable for the passes,
and extra/data_table for the books. It leaves out widgets/shortcuts, since every move is one button
that the keyboard can reach. The bill is a plain list and not a data table, since it's a short sum.
The save doesn't use storage's `:unsent` area, since tabs of earlier releases wouldn't share it.
