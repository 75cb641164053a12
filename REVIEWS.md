# Reviews

## 2027-01-08, of b4bcfd0

One bug, and no wrong figure.

### What was tried

All of it was on the built page, in Chromium.

- 400 generated pairs of current and pinned scenarios, against a separate model in exact arithmetic. They took in every turnaround, the sliders' ends, empty and largest fleets, costs of £0 and £10,000, and orders up to 999,999,999. The ledger, the three orders, the variants, the futures, the expected costs and the pinned comparison all agreed. None took over 0.2 seconds to redraw.
- With the mouse and keys: bad entries, a click straight after typing, double clicks, and Undo after two steps in a row, in windows from 360 to 1920 pixels wide.
- Pastes by year and by position, including ones that don't fit, have blanks or are a copy of the grid itself.
- Two tabs, a saved plan that was cut short, the download and the print layout.

### Bug: the click after typing a stock on hand is lost

**Input.** Open the page afresh at 1366 by 850. Type 5000 in "Stock on hand", don't press Enter, and click the middle of "Pin this scenario".

**Right answer.** The stock is saved and the scenario is pinned, as happens if Enter is pressed first. The button is enabled, and she pressed and released the mouse without moving it.

**What it did.** The stock is saved, but nothing is pinned. The panel jumps about 20 pixels between the press and the release. If she goes on to move a slider, the scenario that she meant to keep is gone, and any earlier pin is still the one that's compared.

A click on "Swap with pinned" or "Best value" is lost in the same way, so the order stays at the suggested 42,607 when she chose 52,289. Changing the stock from 4,000 to 0 loses the click too, but changing it from 4,000 to 5,000 doesn't. The click on Pin was lost at 8 of 10 window sizes, including 1280 by 720, 1440 by 900 and 1920 by 1080.

### For the owner to decide

These look deliberate, but could hurt a planner.

1. **Should a second step end the first one's Undo?** README.md says that Undo lasts a few seconds, or until a swap or another tab's change. It also ends at once in these cases, and the work can't be brought back:
   - Enter an order of 51,234, choose "Best value", and choose "My own figure" again. Her own figure is now 57,289. The Up and Down keys on those choices do the same.
   - Pin over a scenario and then press Unpin, or press Unpin and then Pin. The first pinned scenario is gone.
   - Paste twice, or press Reset, move a slider and press Reset again. Only the second can be undone.
2. **Should "Under a year" limit how often a board goes round?** It's treated as no time at all. With 100% sent back and 100% refurbished, the page suggests 1 board for 63,252 repairs, which is 8,334 trips to the workshop in 2034. A workshop that takes weeks would run short, and the page's Limitations don't say so.
3. **Should a paste with years be refused outside the Year column?** Paste the rows `2026, 11` and `2025, 12` from a spreadsheet onto 2012's Installed cell. The years are stored as 2,026 and 2,025 boilers, and the figures as sales for 2012 and 2013. Undo is offered, but there's no warning.

The gap between the orders that are tried for the best value did little harm. In nine settings, checked in the separate model, a nearby order saved at most £892 of about £2m, and nothing on the opening assumptions.

## 2027-01-08, of 0ad4a73

Two more bugs, both in how input is taken, and no wrong calculation. The code is as it was for the review above, so that one's bug and questions are still open.

### What was tried

All of it was on the built page, in Chromium, and was chosen to be what the review above left out.

- The charts' keys and the highlighted batch, in every year of 60 generated pairs of scenarios. Boilers in service, demand and shares agreed with a separate exact model, the stock chart's key agreed with the ledger, and no mark left its plot.
- Taps and swipes on an emulated touch screen. No real phone was tried.
- The source data with the real clipboard: pasting after using other parts of the page, into a block or an open cell, and with quotes and spaces. Also typing down a column, and pressing Undo, Pin or Swap with a figure half typed.
- The keyboard alone, coming Back to the page after another tab's change, blocked storage, dark mode and forced colors.
- Large figures at 11 widths from 320 to 1920 pixels, and a comparison of 60 rows printed to A4.

### Bug 1: scrolling on a phone changes the plan

**Input.** Open the page afresh on a touch screen of 390 by 844, and open the Assumptions drawer. Put a finger on the track of "Wear sets in after", 85% of the way along, and swipe straight up to reach the sliders below.

**Right answer.** The drawer scrolls, and the plan stays as it was, with a suggested order of 47,607. The drawer shows under half of its contents, so she has to scroll it, and her finger never moved sideways.

**What it did.** The drawer scrolls, but the assumption also goes from 9 years to 14, and the suggested order becomes 14,455. There's no notice and no Undo. Of 15 such swipes, begun 20 pixels apart down the drawer, 8 changed the suggested order, to between 24,085 and 98,446.

Scrolling the page loses her own order in the same way. Enter 51,234, and swipe up from a fifth of the way along "Size of the order". The order becomes 14,748, which leaves 42,780 repairs unmet, and is still 14,748 after a reload. A bare slider on an empty page also moves like this in Chromium.

### Bug 2: a paste does nothing while text elsewhere is selected

**Input.** Open the page afresh at 1366 by 850. Double-click the 47,607 under "Suggested last order", and copy it, as she would for her spreadsheet. Then copy `60000` from the spreadsheet, click 2019's Installed cell in the source data, and press Ctrl+V.

**Right answer.** The cell becomes 60,000 and the suggested order 51,565, as happens without the double click. The grid has the focus, and both the page and README.md say that it can be pasted over.

**What it did.** Nothing changes, and nothing is said, so the order stays at 47,607. Clicking the cell and pasting again doesn't help. It works once she happens to click some plain text, which clears the selection that's by then far off the screen. A paste of several rows is dropped too, by position or in the Year column, and so is one after selecting a word beside the grid.

### For the owner to decide

1. **Should Down finish a cell that's being typed in, as it does in a spreadsheet?** Click 2019's Installed cell, type 500, press Down, type 600 and press Enter. The two run together as 500,600 boilers in 2019, and the suggested order becomes 144,321. The cell shows this as she types, but there's no warning and no Undo.
