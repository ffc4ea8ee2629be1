# Year of Days Off

A wall calendar for getting the most from a vacation allowance. You paint your leave on it, and it shows when you'd overdraw and what would expire, finds the longest breaks for the fewest days, and writes your requests. It runs in the browser with no server, and keeps your plan there.

It's written in Stet, whose pages are experimental and have been tried mostly in Chromium.

    stet run --watch    # serves it locally
    stet test           # runs the tests, some of them in Chromium
    stet prove          # proves the claims

## How to use it

1. Press **Make it mine**, and enter your working week, earning rate and carryover limit. Pick a country or add your own under **Holidays**, and list any time in lieu under **Extra days**.
2. Choose a kind of leave, and whole or half days, and drag across the calendar. Drag over the same days again to erase them. With a keyboard, use the arrows, Shift and Enter.
3. The arches are **bridges**: "9 for 4" means nine days off in a row for four of vacation. Point at one to preview it, and press it to take it. One button spends the days that would expire on bridges.
4. **Requests** has the letter to copy or email, and a calendar file. **Statement** has each month's figures. The ⋯ menu has backups and printing.

## The rules that it keeps

**Holidays and nonworking days never use up leave.** It's proved that such a day costs nothing whatever is painted on it, that a short day or a half holiday costs half a day at most, and that an ordinary working day costs just the vacation on it (calendar.stet). Looking up a date's weekday, holiday and paint is only tested, and so is which half of a short day is charged.

**Balances are exact in half days.** It's proved that each day's balance is the day before's, plus what arrives, less that day's cost and what expires (ledger.stet). It's also proved that the total earned after any number of months is never above the exact figure, nor a half day short of it (allowance.stet). Turning that into paydays is only tested.

**The days that expire soonest are spent first.** It's proved that a payment never spends a half day while keeping one that expires sooner, and that expiry drops just those whose date has come (wallet.stet). Working out each date from the carryover rules, and applying it on the right night, are only tested, against a separate model that keeps the books as a payroll office would.

**A suggested bridge never overdraws the balance on any later date.** This is checked on every call: a bridge is painted on a copy and the balances are worked out again, both when it's suggested and when it's taken. It's proved that no bridge gets past that check, and that the balances reach your last leave, however many years ahead (bridges.stet, outlook.stet, plan.stet). That bridges are found at all, are ranked well, and paint and cost what they say is only tested.

All that the page draws and writes is only tested too. The rules, the views and their tests are in site/src.

## Where the brief was silent

- Only vacation comes out of the balance. Sick, family and unpaid leave are just counted.
- A rate such as 1.25 is credited in whole half days, and the remainder waits for later months.
- Leave can be used on the day that it's credited, and on the day that it expires.
- The leave year is the calendar year. The carryover limit applies on December 31, and what's carried can have a deadline. Extra days have their own deadlines, and don't count toward the limit.
- You may paint more than you have. The debt is paid from the next days to arrive, and no bridge is suggested before or during it.
- One week and one rate hold from the **Count from** date onward. If yours change, move that date and enter what you had then.
- A bridge begins after today, and takes in a holiday that frees working time. Suggestions don't overlap, and each is affordable by itself, so the list changes when you take one.
- Spending expiring days takes the best bridge that fits, again and again. It never lowers what you carry over, but may not find the best combination.
- Public holidays follow today's national rules, with no regional or one-off days. Where a country moves one off a Saturday or a Sunday, only the moved day is off, whatever your own week is.
- Dates run from 2000 to 2099.

## Stet's parts

It uses the look, icons, dialog, toasts, tabs, menus, tooltips, shortcuts, uploads, extra/undo and extra/data_table. The calendar isn't a data_table grid, since a sweep covers a run of dates that wraps from row to row, and not a block of cells. A day's details go on one line under the calendar, since a tooltip would cover the days that you're about to sweep.
