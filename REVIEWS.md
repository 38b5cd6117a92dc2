# Reviews

## 2027-01-09, at 773095a

One small bug, and five things for the owner to decide.

### What was tried

All of it was on the built page, in Chromium.

- Two games of 110 days, beside a model that was written for this review. Both were won, with 29
  sales, 55 standing orders and 26 bonuses between them. The till, the stars, the bills, the drums,
  the gaps, the proposals and the books' totals always agreed. So did 1,050 hints, against a search
  of every run.
- Double clicks at three window sizes, a held Enter, Escape, dragging a pass, reloads, two tabs, a
  full storage and a save that was cut short.
- The colors of 96 posters on the wall, in all eight patterns. Books of 3,000 rows, dark mode,
  widths from 320 to 1920, and the longest bill at 1366 × 768.

### Bugs

**1. A late yes sells a can that another tab has sold and bought again.** It's minor, since the
question does name that can and its sum.

- Input: on day 1, print The Great Mesmo and Lolly's Sweets with Yellow, Pink, Blue. On day 2, buy
  Aqua, which leaves $64. Press "Sell for $45", and leave the question open. In a second tab, sell
  Aqua and buy it again, which leaves $19. Then press "Sell the can" in the first tab.
- Right answer: the shop keeps Aqua and $19, and the page says that nothing was sold. README.md
  says, "A yes to a sale sells nothing if another tab has sold the can meanwhile".
- What it did: it sold the new can, with no notice, and the till has $64.

### For the owner to decide

1. **A proposal that can't be signed still stops a sale.** README.md's open question says that a
   proposal keeps its cans so that it can be signed, but it keeps them even when it can't be. On day
   1, accept Suds Launderette too, and print as above. On day 2, sign both proposals, buy Aqua, and
   print Suds with Aqua, Pink. On day 3, Suds's proposal says "You already hold 2 standing orders",
   and yet Aqua can't be sold. A proposal can't be turned down either, so the can is held all day.
2. **A standing order holds a can that its poster never used.** A poster was printed with Pink,
   Yellow, Aqua, and Aqua was marked as unused. Signing on day 3 held Aqua through day 9, and the
   proposal didn't say that signing would hold any cans.
3. **Two tabs that save at the same instant lose a move, and don't say so.** README.md names this.
   With a script that bought Aqua in one tab and Gold in the other, one purchase was undone in five
   tries out of five. The books still added up. A person could hardly click that fast.
4. **A double click on "Skip" closes the results unread,** at 1366 × 768, since "Open for day 2"
   takes its place. The run is saved, but the clients' remarks and tips are gone from the screen.
5. **A ticket can call for dearer cans than the job needs.** An earlier ticket accepted this limit.
   With the first three inks, a job in (32, 29, 92), (129, 216, 229) and white, within 5.0, calls
   for Aqua and Midnight at $320. Aqua and Violet, at $250, satisfy it in a run of five.

An empty till can also stop a reprint's first run from being printed. The owner has already ruled
that nothing is printed on credit.

## 2027-01-09, at bced6ff

A second look at the same code, where the first didn't go. Two small bugs in what's shown, and three
things for the owner to decide. Nothing was found wrong with the money, the stars or the rules.

### What was tried

All of it was on the built page, in Chromium. Touch and the display modes were emulated.

- Saves made by three earlier releases, and tabs of those releases left open beside this one. The
  saves opened, and an old tab couldn't overwrite a sale or a signing.
- The Back button, a frozen tab, blocked and cleared storage, a full storage with two tabs, a save
  that was spoiled twice or mended and put back, odd saves that pass the check, and a crash.
- 2,800 random clicks shared between two tabs, over 78 days. The books added up after each, and both
  tabs showed the saved day, till and stars.
- The ticket's cases 1 to 4, and case 6's sales. Sorting the books by each column, and paging them.
- Double taps, dragging a pass by touch, all 25 moves of a pass by keyboard, and running the press
  or removing an ink in the middle of such a move.
- The lettering of all 17 clients, by eye, the mural's PNG, and closing a poster while it's saved.
- Phones held sideways, high contrast, the browser's own darkening, and a reset of its graphics.

### Bugs

**1. The pictures stay blank after the browser resets its graphics.** Nothing saved is lost.

- Input: on day 1, put The Great Mesmo and Lolly's Sweets on the sheet, and pick Yellow, Pink, Blue.
  With canvases drawn by the GPU, end Chromium's GPU process, as a driver's fault would. The review
  used `Browser.crashGpuProcess` in the DevTools protocol.
- Right answer: the pictures come back once the browser has recovered, since the spec has the
  posters previewed before you commit. Each canvas did get `contextrestored`.
- What it did: the sheet was an empty dark box, and each ticket's spiral an empty circle, with no
  notice. Changing the inks brought the sheet back, but not the tickets' spirals.

**2. On a phone held sideways, a run of five or six posters is printed out of sight.**

- Input: at 844 × 390, accept The Great Mesmo, The Snail Club and Suds Launderette, and close early.
  On day 2, accept two flyers or banners. Put all five on the sheet, pick Blue, Yellow, Pink, and
  run the press, saying yes to any warning.
- Right answer: the sheet is in view as it's printed, as it is with two posters, or on an upright
  phone. Showing it is all that the dialog does until the passes end.
- What it did: the dialog opened scrolled to its foot, as a white box with "Skip" in it. 1% of the
  sheet was in view, during the passes and after them, until it was scrolled up by hand. With four
  posters it's a third, and with six none.

### For the owner to decide

1. **A crash of the browser takes back the last days, and the page doesn't say so.** README.md says
   that the game is saved after every move. Closing early every four seconds and then crashing
   Chromium took one shop from day 9 back to day 3, and another from day 25 to day 15. Quitting in
   the usual way lost nothing. `stet doc storage.slot` says that up to a minute can be lost.
2. **Two of the browser's display modes spoil the swatches,** though not the posters or the gaps.
   With Chromium's automatic dark theme, Yellow's swatch is dark brown and bare paper's is black. On
   day 1, with Yellow, Pink, Blue, The Great Mesmo's first pair is yellow beside brown, at a gap of
   3.4. With high contrast (forced colors), the tickets' swatches and the inks' dots vanish.
3. **A refused "Close the shop" says nothing.** Leave "Close without printing?" open on day 2, close
   that day in another tab, and then say yes in the first. Day 3 rightly goes on, but no notice says
   that the yes was ignored, as one does for a refused run or sale.
