# Reviews

## 2027-01-08, of b4bcfd0

One bug, and no wrong figure.

### What was tried

All of it was on the built page, in Chromium.

- 400 generated pairs of current and pinned scenarios, against a separate model in exact arithmetic. They took in every turnaround, the sliders' ends, empty and largest fleets, costs of £0 and £10,000, and orders up to 999,999,999. The ledger, the three orders, the variants, the futures, the expected costs and the pinned comparison all agreed. None took over 0.2 seconds to redraw.
- With the mouse and keys: bad entries, a click straight after typing, double clicks, and Undo after two steps in a row, in windows from 360 to 1920 pixels wide.
- Pastes by year and by position, including ones that don't fit, have blanks or are a copy of the grid itself.
- Two tabs, a saved plan that was cut short, the download and the print layout.

### Bug: the click after typing a stock on hand is lost

**Input.** Open the page afresh at 1366 by 850. Type 5000 in "Stock on hand", don't press Enter, and click the middle of "Pin this scenario".

**Right answer.** The stock is saved and the scenario is pinned, as happens if Enter is pressed first. The button is enabled, and she pressed and released the mouse without moving it.

**What it did.** The stock is saved, but nothing is pinned. The panel jumps about 20 pixels between the press and the release. If she goes on to move a slider, the scenario that she meant to keep is gone, and any earlier pin is still the one that's compared.

A click on "Swap with pinned" or "Best value" is lost in the same way, so the order stays at the suggested 42,607 when she chose 52,289. Changing the stock from 4,000 to 0 loses the click too, but changing it from 4,000 to 5,000 doesn't. The click on Pin was lost at 8 of 10 window sizes, including 1280 by 720, 1440 by 900 and 1920 by 1080.

### For the owner to decide

These look deliberate, but could hurt a planner.

1. **Should a second step end the first one's Undo?** README.md says that Undo lasts a few seconds, or until a swap or another tab's change. It also ends at once in these cases, and the work can't be brought back:
   - Enter an order of 51,234, choose "Best value", and choose "My own figure" again. Her own figure is now 57,289. The Up and Down keys on those choices do the same.
   - Pin over a scenario and then press Unpin, or press Unpin and then Pin. The first pinned scenario is gone.
   - Paste twice, or press Reset, move a slider and press Reset again. Only the second can be undone.
2. **Should "Under a year" limit how often a board goes round?** It's treated as no time at all. With 100% sent back and 100% refurbished, the page suggests 1 board for 63,252 repairs, which is 8,334 trips to the workshop in 2034. A workshop that takes weeks would run short, and the page's Limitations don't say so.
3. **Should a paste with years be refused outside the Year column?** Paste the rows `2026, 11` and `2025, 12` from a spreadsheet onto 2012's Installed cell. The years are stored as 2,026 and 2,025 boilers, and the figures as sales for 2012 and 2013. Undo is offered, but there's no warning.

The gap between the orders that are tried for the best value did little harm. In nine settings, checked in the separate model, a nearby order saved at most £892 of about £2m, and nothing on the opening assumptions.
