# Reviews

## 2027-01-09, at 773095a

One small bug, and five things for the owner to decide.

### What was tried

All of it was on the built page, in Chromium.

- Two games of 110 days, beside a model that was written for this review. Both were won, with 29
  sales, 55 standing orders and 26 bonuses between them. The till, the stars, the bills, the drums,
  the gaps, the proposals and the books' totals always agreed. So did 1,050 hints, against a search
  of every run.
- Double clicks at three window sizes, a held Enter, Escape, dragging a pass, reloads, two tabs, a
  full storage and a save that was cut short.
- The colors of 96 posters on the wall, in all eight patterns. Books of 3,000 rows, dark mode,
  widths from 320 to 1920, and the longest bill at 1366 × 768.

### Bugs

**1. A late yes sells a can that another tab has sold and bought again.** It's minor, since the
question does name that can and its sum.

- Input: on day 1, print The Great Mesmo and Lolly's Sweets with Yellow, Pink, Blue. On day 2, buy
  Aqua, which leaves $64. Press "Sell for $45", and leave the question open. In a second tab, sell
  Aqua and buy it again, which leaves $19. Then press "Sell the can" in the first tab.
- Right answer: the shop keeps Aqua and $19, and the page says that nothing was sold. README.md
  says, "A yes to a sale sells nothing if another tab has sold the can meanwhile".
- What it did: it sold the new can, with no notice, and the till has $64.

### For the owner to decide

1. **A proposal that can't be signed still stops a sale.** README.md's open question says that a
   proposal keeps its cans so that it can be signed, but it keeps them even when it can't be. On day
   1, accept Suds Launderette too, and print as above. On day 2, sign both proposals, buy Aqua, and
   print Suds with Aqua, Pink. On day 3, Suds's proposal says "You already hold 2 standing orders",
   and yet Aqua can't be sold. A proposal can't be turned down either, so the can is held all day.
2. **A standing order holds a can that its poster never used.** A poster was printed with Pink,
   Yellow, Aqua, and Aqua was marked as unused. Signing on day 3 held Aqua through day 9, and the
   proposal didn't say that signing would hold any cans.
3. **Two tabs that save at the same instant lose a move, and don't say so.** README.md names this.
   With a script that bought Aqua in one tab and Gold in the other, one purchase was undone in five
   tries out of five. The books still added up. A person could hardly click that fast.
4. **A double click on "Skip" closes the results unread,** at 1366 × 768, since "Open for day 2"
   takes its place. The run is saved, but the clients' remarks and tips are gone from the screen.
5. **A ticket can call for dearer cans than the job needs.** An earlier ticket accepted this limit.
   With the first three inks, a job in (32, 29, 92), (129, 216, 229) and white, within 5.0, calls
   for Aqua and Midnight at $320. Aqua and Violet, at $250, satisfy it in a run of five.

An empty till can also stop a reprint's first run from being printed. The owner has already ruled
that nothing is printed on credit.
