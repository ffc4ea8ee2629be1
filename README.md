# Year of Days Off

This web page is a wall calendar for getting the most from a vacation allowance. You paint your leave on it, and it shows when you'd overdraw and what would expire. It also suggests *bridges*, which are a few days off that join weekends and holidays into a long break, and it writes your requests. It runs in your browser with no server, and keeps your plan there.

## Start it

You need Stet, the language that it's written in, and Node 22.15 or later. Run this in the project's folder, and open the address that it prints.

    stet run --watch

Stet's pages are experimental, and have been tried mostly in Chromium.

## Plan a year

This example assumes that today is March 1, 2027, and that it's your first visit, so the page shows a made-up plan. You work Monday to Friday in Germany, and get 30 days each January 1. You can keep five of them until the end of the next March.

1. Press **Make it mine**, and choose "Germany (nationwide)". Enter 30 under **Days earned**, choose "a year" under **In**, and choose "All at once, on January 1" under **Credited**. The other fields are right already, so press **Save**.
2. Drag across the calendar from August 2 to August 13.
3. The first bridge in the list is "4 days off for 1", from May 6 to 9. Point at it to preview it, and press it to take it.

The year's figures follow each step.

| After step | Days to spend | Planned | Would expire | Carried over |
|-|-|-|-|-|
| 1 | 30 | 0 | 25 | 5 |
| 2 | 30 | 10 | 15 | 5 |
| 3 | 30 | 11 | 14 | 5 |

Now open **Requests**, where you can copy this letter, email it, or save its dates as a calendar file.

> Hello,
>
> I'd like to request this time off:
>
> - Vacation, 1 day: Friday, May 7, 2027. Back on Monday, May 10.
> - Vacation, 10 days: Monday, August 2 to Friday, August 13, 2027. Back on Monday, August 16.
>
> In all, that's 11 days of vacation.
>
> Thank you!

**Holidays** is where you change the country or add your own days, and **Extra days** is for time in lieu. **Statement** has each month's figures, and the ⋯ menu has backups and printing.

## What is proved, and what is only tested

The rules follow, by subject. A rule that's marked **Proved** holds for every plan, whichever month its leave year starts in. The main ones are about what a day costs, each day's balance, and that bridges never add to a debt.

The rest is at most tested, on chosen and random examples. That includes reading what you type, which entries the forms refuse, saving, Undo, the requests, all that the page draws and writes, and that it never crashes or hangs. Where a proof stops short of its rule, the gap is named beside it.

## Working time and holidays

- **Proved:** Holidays and nonworking days never use up leave. In every year that's counted, a half day is charged just if it's in your week, no holiday of yours frees it, and it's painted as vacation. The proof covers finding the weekday, repeating your own holidays, and leaving out the public ones that you work. The dates of public holidays, and the choice of an observed day, are only tested.
- Sick, family and unpaid leave are just counted.
- Public holidays follow today's national rules, with no regional or one-off days.
- Where a country observes a weekend holiday on a weekday, you get one of the two days. It's the holiday's own date if you work on that day of the week, and at least as much as on the observed one. Otherwise it's the observed day, which is the same for everyone in the country. Employers differ, so you can add the other day as your own.
- A public holiday that you untick stays unticked in every year, and in any other country that has one of that name.

## Painting

- Choose a kind of leave, and whole or half days, and drag across the calendar. Drag over the same days again to erase them. With a keyboard, use the arrows, Shift and Enter.
- **Proved:** A stroke paints or erases all the working time under it, and touches no other day. Which of the two it does is only tested.
- If a day that you've painted becomes a holiday or a day off, its leave is hidden.
- Dates run from 2000 to 2099. Days outside those years can't be painted, even where a leave year shows them, and no bridge asks for them. A date that a form would offer outside them becomes January 1, 2000 or December 31, 2099.

## The leave year

- A leave year runs for twelve months from the first of the month that you choose. The example has January, and so does a plan or a backup from before there was a choice. In a plan of your own, choosing a month changes nothing else that you've entered or painted.
- **Proved:** Every date is in just one leave year, and the daily balance runs on from one into the next, so each opens with what the one before carried over. The opening and closing figures that are worked out from that balance are only tested.
- The page opens on the leave year that holds today, or on your first one if that's later. It goes back there whenever the starting month changes, even by Undo, a backup or another tab.
- The figures, warnings, chart, statement, requests and list of public holidays are for the year on show, and so is erasing a year's leave. An overdraft's dates have their years just if either is outside it.

## The balance

- **Proved:** Balances are exact in half days. Each is the day before's, plus what arrives, less that day's cost and what expires. What arrives is just what's due that day from your opening amounts, your rate and your extra days. The totals for a month or a year are only tested.
- **Proved:** Turning days into half days never rounds, and an allowance that the form accepts has just the amounts that were read from its fields.
- **Proved:** A rate such as 1.25 is credited in whole half days, and the remainder waits for later months. After each payday, the total earned is never above the exact figure, nor a half day short of it.
- "All at once" credits a leave year's days on its first day. Leave can be used on the day that it's credited, and on the day that it expires.
- You may paint more than you have, and the debt is paid from the next days to arrive.
- **Proved:** The list of overdrafts covers every day in debt.

## Carryover and expiry

- **Use them by** is the end of that month in the leave year that the days are carried into.
- Extra days don't count toward the carryover limit. Each has its own deadline, and the one first offered is the last day of the year on show.
- **Proved:** Days can be lost at only three times: the end of your **Use them by** month, an extra's deadline, and a leave year's last night if you have a limit.
- **Proved:** You never carry more into a new leave year than your limit, plus the full amounts of the extras that have begun and can still be used. It's only tested that the limit takes no more than what's over it, and that the spent part of an extra makes no room for other days.
- **Proved:** The days that expire soonest are spent first, and what's left of each is lost on the night of its deadline and on no other. Which deadline each half day gets is only tested, by comparing up to eight years of a plan, day by day, with a model that keeps the books as a payroll office would.

## Count from

Your balance is counted from this date, and starts with the two **Days left** figures.

- The form's "last year" and "this year" are leave years, as of this date. It refuses to start you with last year's days that the limit or the deadline would have taken.
- With "All at once" and a date in the middle of the leave year, nothing is credited until the next one begins. Enter what you have under **Days left from this year**.
- **Make it mine** doesn't keep the example's days from last year. Choosing a month there sets the date to the first day of today's leave year, unless you've edited the date.
- One week, one rate and one starting month hold from this date onward, with no short year in between, so a change to them applies to the past too. If yours change, move the date and enter what you had then.
- Once the plan is yours, moving the date earlier or later starts the books afresh, and drops any fraction that was waiting. Each **Days left** figure that you haven't edited since opening the form goes blank, and comes back if you put the saved date back. If another tab moves the date while the form is open, any date counts as moved.
- **Proved:** A moved date is refused while either figure is blank, and otherwise an accepted form has just that date and those figures. Noticing the move, blanking the figures, and accepting and saving the form once both are filled in, even with 0, are only tested.
- **Proved:** Moving the date later never gives you more of an extra than you said was left. Each extra that began before the new date and can still be used on it needs an answer, in whole or half days from 0 to its amount. Without one, the move is refused and nothing changes. With them all, each of those extras has just your answer from the new date, or is removed at 0, and no other extra changes. It's only tested that the form shows those questions and passes on your answers.
- One Undo takes back the whole save, but moving the date back doesn't restore an extra's earlier amount.

## Bridges

Bridges are listed beside the calendar, and drawn on it as arches. "9 for 4" means nine days off in a row for four of vacation, besides any that you've painted there already.

- A bridge takes in a holiday that frees working time, and needs a whole free day on each side.
- Its leave begins after today and in the year on show, and may run past that year's end. Each day is charged to the year that it's in.
- No bridge puts you in debt, or deeper in debt, on any date. A debt blocks only the bridges that would add to it. This is checked on every call: a bridge is painted on a copy of your plan and the balances are worked out again, both when it's suggested and when it's taken.
- **Proved:** No bridge is suggested or taken unless it passes that check. The copy takes all of the bridge's working time as vacation, and keeps your other leave. Its balances reach the end of the next leave year, or your last leave if that's later. It's only tested that no new debt comes after that, and that a bridge which you can afford is accepted.
- **Proved:** Suggestions don't overlap, and that's the only reason to leave out a bridge that's found and passes the check. Each is affordable by itself, so the list changes when you take one. Finding and ranking them, and the length and cost on their labels, are only tested, against a search of every break.
- It isn't proved that taking bridges keeps leave that's hidden, though it's tested for **Take all**.

### Take all

- The button is there whenever two or more bridges are on offer. It goes down the list that was on show when you pressed it, from the top, and checks each bridge on a copy that has those taken before it. It passes over the ones that you can no longer afford, still tries those below them, and leaves you any that come on offer afterward. One Undo takes it all back.
- **Proved:** The bridges that it takes bring no new or deeper debt between them. Each is from the list that it was given, and all of its working time becomes vacation. Your other leave on the calendar, and the rest of your plan, stay as they were.
- **Proved:** The cost that it reports is just the vacation that your calendar gained, over all years.
- Its message counts just the bridges that were taken, and not one that another tab has just painted in full. If none can be taken, it says that your plan has changed.
- After a press from the keyboard, the focus is on the list, and Tab goes to its first bridge.

### Spend my expiring days on bridges

- This button searches from tomorrow to the leave year's last day, and asks for no leave after that. It takes the best bridge each time until none fits, which may not be the best combination.
- **Proved:** It never lowers what you carry over. Each bridge is checked on a copy first, so your balance on the last day searched stays the same, and there's no new or deeper debt. The only change on your calendar is that some working time in the days searched becomes vacation. It's only tested that the page searches the right days, and that later years' balances stay the same too.

## Requests

- A request that spans two leave years is listed whole in both.
- A request is ticked or unticked whole, even after you add a day to it.

## Saving

- If another tab changes your week, your allowance or the example's country while the form is open, **Save** asks before it replaces them.
- A saved plan that can't be read is replaced at your first change.
- A browser that's killed may lose the last minute of changes.

## Presses that don't count

Your plan changes only by what you meant to press. These rules are only tested, in Chromium with emulated touch.

- A touch that lands while the page is gliding only stops it, whatever that finger does before it lifts, apart from scrolling again. The page counts as still once it hasn't scrolled for 100 ms since you let go, and has drawn two frames since.
- A finger whose first 10 px are more up or down than across is scrolling, and paints nothing.
- The second half of a double press does nothing to whatever has come under the pointer since the first. It does nothing at all if what the first half pressed has gone, as a dialog's Close does, or was **Take all**, the button that spends expiring days, a bridge or a row's Remove. Quick presses on any other button or day each count, and so do those on a neighbor that hasn't moved.
- A tap is a second half if it lands within 500 ms of the last one's lifting, and within 48 px of it or on the same button. That goes by when you touched the screen, and not by when the page answered. A click is a second half if your system counts it as one. The third press of a burst is treated as the second was, and keys always count.

## Screens and paper

- On a phone, the chart and the lists come after the calendar, and a link under the year's figures goes to them. A screen of 320 px scrolls sideways.
- A plan that spans the century can take minutes to draw.
- The title, year, calendar and chart print on one sheet. It has the arches, suggested days, holidays, deadlines and the chart's losses on the same days as the screen does. That's only tested, by reading Chromium's PDFs on A4 and Letter.
- The sheet has no key to the kinds of leave and none of the year's figures, and includes any preview that's on show. It's drawn smaller if the chart's labels stack up.

## Working on it

    stet test              # runs the tests, some of them in Chromium
    stet test --scripts    # also tries glides, a slow phone and printing, with Node and Chromium
    stet prove             # proves the claims

The scripts are in test. The rules, the views and their tests are in site/src, where samples.tests and screens.tests have the helpers that the tests share.

| Subject | Where its claims are |
|-|-|
| Working time, holidays and painting | calendar.stet, holidays.stet, plan.stet |
| The leave year | leave_years.stet |
| The balance, carryover and expiry | allowance.stet, wallet.stet, ledger.stet, outlook.stet, plan.stet, terms.stet |
| Count from | recount.stet |
| Bridges | bridges.stet, take_bridges.stet, outlook.stet, plan.stet |

The spec functions and the slow models, such as payroll.tests, repeat the code on purpose. Keep them apart from it, or one slip would change both.

The page uses Stet's look, icons, dialog, toasts, tabs, menus, tooltips, shortcuts, uploads, extra/undo and extra/data_table. The calendar isn't a data_table grid, since a sweep covers a run of dates that wraps from row to row, and not a block of cells. A day's details go on one line under the calendar, since a tooltip would cover the days that you're about to sweep.
