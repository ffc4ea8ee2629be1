# Year of Days Off

A wall calendar for getting the most from a vacation allowance. You paint your leave on it, and it shows when you'd overdraw and what would expire, finds the longest breaks for the fewest days, and writes your requests. It runs in the browser with no server, and keeps your plan there.

It's written in Stet, whose pages are experimental and have been tried mostly in Chromium.

    stet run --watch       # serves it locally
    stet test              # runs the tests, some of them in Chromium
    stet test --scripts    # also tries glides, a slow phone and printing, with Node and Chromium
    stet prove             # proves the claims

## How to use it

1. Press **Make it mine**, and enter your country, working week, leave year, earning rate and carryover limit. The example's days from last year aren't kept. Change the country or add your own days under **Holidays**, and list any time in lieu under **Extra days**.
2. Choose a kind of leave, and whole or half days, and drag across the calendar. Drag over the same days again to erase them. With a keyboard, use the arrows, Shift and Enter.
3. The arches are **bridges**: "9 for 4" means nine days off in a row for four of vacation, besides any that you've painted there already. Point at one to preview it, and press it to take it. **Take all** takes the whole list, and another button spends the days that would expire on bridges.
4. **Requests** has the letter to copy or email, and a calendar file. **Statement** has each month's figures. The ⋯ menu has backups and printing. On a phone, the chart and these lists come after the calendar, and a link under the year's figures goes to them.

## The rules that it keeps

The proofs hold for any plan, whichever month its leave year starts in.

**Holidays and nonworking days never use up leave.**
- Proved: in every year that's counted, a half day is charged just if it's in your week, no holiday of yours frees it, and it's painted as vacation. That includes finding the weekday, repeating your own holidays, and leaving out the public ones that you work (plan.stet, calendar.stet, holidays.stet).
- Only tested: which dates a country's holidays fall on, and whether you get a holiday's own date or its observed day.

**Balances are exact in half days.**
- Proved: each day's balance is the day before's, plus what arrives, less that day's cost and what expires (ledger.stet, outlook.stet). What arrives is just what's due that day from your opening amounts, your rate and your extra days. After each payday, the total earned is never above the exact figure, nor a half day short of it (allowance.stet, plan.stet).
- Proved: turning days into half days never rounds, and an allowance that the form accepts has just the amounts that were read from its fields (terms.stet). The list of overdrafts covers every day in debt (ledger.stet).
- Only tested: reading what you type, which entries the forms refuse, that what they accept is saved in your plan, and the totals for a month or a year.

**Apart from extra days, you never carry more than your limit into a new leave year, and the limit takes days on no other night.**
- Proved: on a leave year's last night, the balance is at most your limit, plus the full amounts of the extras that have begun and can still be used. Days can be lost at only three times: the end of your **Use them by** month, an extra's deadline, and a leave year's last night if you have a limit (allowance.stet, plan.stet).
- Only tested: that the limit takes no more than what's over it, and that the part of an extra that you've spent makes no room for other days.

**Every date is in just one leave year, and each year opens with what the one before carried over.**
- Proved: each date is in just one leave year (leave_years.stet), and the daily balance above runs on from one into the next.
- Only tested: the opening and closing figures that are worked out from it, and which year the page shows.

**When you move Count from, you start with just the days that you entered for the new date.**
- Proved: if a form whose date has moved is accepted, neither **Days left** figure was blank, and its allowance has just that date and those figures (recount.stet).
- Only tested: telling that the date has moved, emptying the fields that you haven't edited, that the form is accepted once both are filled in, and saving it.

**Moving Count from later never gives you more of an extra than you said was left.**
- Proved: each extra that began before the new date and can still be used needs an answer, in whole or half days from 0 to its amount. Without one, the move is refused and nothing changes. With them all, each of those extras has just your answer from the new date, or is removed at 0, and no other extra changes (recount.stet).
- Only tested: which questions the form shows, and that it passes on what you typed.

**The days that expire soonest are spent first.**
- Proved: given each half day's deadline, every balance is the one that comes from spending the soonest first, and losing what's left of each on the night of its deadline. Nothing is lost on any other night (wallet.stet, ledger.stet).
- Only tested: just which deadline each half day gets, whether it comes from the carryover rules or from an extra day. Whole plans are compared, day by day for up to eight years, with a separate model that keeps the books as a payroll office would (payroll.tests).

**A bridge that's suggested or taken never puts you in debt, or deeper in debt, on any date.**
- Checked on every call: a bridge is painted on a copy and the balances are worked out again, both when it's suggested and when it's taken. It passes just if it takes no balance below zero, and lowers none that's below zero already.
- Proved: no bridge is suggested or taken unless it passes that check. The copy takes all of the bridge's working time as vacation and keeps your other leave, and its balances reach your last leave, however many years ahead. A bridge that's found and passes the check is left out only if it overlaps one that's offered (bridges.stet, outlook.stet, plan.stet).
- Only tested, against a search of every break: finding and ranking the bridges, the length and cost on their labels, and that one which you can afford is accepted when you take it.

**Take all only turns working time in the listed bridges into vacation, adds to no debt, and says what it cost.**
- Checked on every call: each bridge is tried on a copy that has the ones taken before it.
- Proved: the bridges that it takes bring no new or deeper debt between them. Each bridge that it takes is from the list that it was given, and all of its working time becomes vacation. Your other leave on the calendar, and the rest of your plan, stay as they were. The cost that it reports is just the vacation that your calendar gained, over all years (bridges.stet, plan.stet).
- Only tested: that it's given the list on show, goes from the top and takes every bridge that you can still afford. So are the message, its count of bridges, and the focus.

**Spending expiring days never lowers what you carry over.**
- Checked on every call: each bridge is tried on a copy first.
- Proved: your balance on the last day searched stays the same, and there's no new or deeper debt. The only change on your calendar is that some working time in the days searched becomes vacation (bridges.stet).
- Only tested: that the page searches from tomorrow to the leave year's last day, that later years' balances stay the same too, and that it goes on until no bridge fits.

Those last three rules share two gaps:
- The proofs about debt reach the end of the next leave year, or your last leave if that's later. It's only tested that no new debt comes after that.
- If you paint a day that later becomes a holiday or a day off, its leave is hidden. It isn't proved that taking bridges keeps that leave, though it's tested for Take all.

**Your plan changes only by what you meant to press, and never by stopping a scroll or by the second half of a double press landing elsewhere.**
- Only tested, in Chromium with emulated touch (stray_presses.tests, test/glides.mjs, test/slow_phone.mjs). The limits are under "Presses that don't count".

**The printed sheet puts everything on the same days as the screen does.**
- Only tested, by reading Chromium's PDFs on A4 and Letter: the arches, suggested days, holidays, deadlines and the chart's losses, and that the title, year, calendar and chart share one sheet (test/printing.mjs).

It's also proved that a stroke paints or erases all the working time under it, and touches no other day (plan.stet). Which of the two a sweep does is only tested, and so are saving, Undo, the requests, and all that the page draws and writes.

It's only tested that the page never crashes or hangs. The rules, the views and their tests are in site/src, and the scripts are in test.

## The leave year

- It runs for twelve months from the first of the month that you choose. The example has January, and so does a plan or a backup from before there was a choice.
- "All at once" credits the year's days on its first day. The carryover limit applies on its last night, and **Use them by** is the end of that month in the leave year that the days are carried into. Extra days have their own deadlines, and don't count toward the limit.
- With "All at once" and a **Count from** in the middle of the leave year, nothing is credited until the next one begins. Enter what you have under **Days left from this year**.
- The form's "last year" and "this year" are leave years, as of **Count from**. It refuses to start you with last year's days that the limit or the deadline would have taken.
- While the plan is the example, choosing a month sets **Count from** to the first day of today's leave year, unless you've edited that field. Otherwise the choice changes nothing else that you've entered or painted.
- If that first day would be before 2000, **Count from** is January 1, 2000. In the same way, the deadline first offered for an extra is the last day of the year on show, or December 31, 2099.
- The page opens on the leave year that holds today, or **Count from** if that's later. It goes back there whenever the starting month changes, even by Undo, a backup or another tab.
- The figures, warnings, chart, statement, requests and list of public holidays are for the year on show, and so is erasing a year's leave. An overdraft's dates have their years just if either is outside it.
- A bridge's leave begins in the year on show, and may run past its end, unless it's taken to spend expiring days. Each day is charged to the year that it's in, and a request that spans two is listed whole in both.

## Presses that don't count

- A touch that lands while the page is gliding only stops it, whatever that finger does before it lifts, apart from scrolling again. The page counts as still once it hasn't scrolled for 100 ms since you let go, and has drawn two frames since.
- A finger whose first 10 px are more up or down than across is scrolling, and paints nothing.
- The second half of a double press does nothing to whatever has come under the pointer since the first. If what the first half pressed has gone, as a dialog's Close does, it does nothing at all.
- A double press is one press on **Take all**, on the button that spends expiring days, on a bridge and on a row's Remove, wherever its second half lands. Quick presses on any other button or day each count, and so do those on a neighbor that hasn't moved.
- A tap is a second half if it lands within 500 ms of the last one's lifting, and within 48 px of it or on the same button. That goes by when you touched the screen, and not by when the page answered. A click is a second half if your system counts it as one. The third press of a burst is treated as the second was, and keys always count.

## Take all

- The button is there whenever two or more bridges are on offer. It goes down the list that was on show when you pressed it, from the top, and leaves you any bridge that comes on offer afterward. A double click or a double tap is one press, and one Undo takes it all back.
- Each bridge is affordable by itself, but they may not be together. One that would put you in debt, or deeper in debt, after those above it is passed over, and the ones below it are still tried.
- The message counts just the bridges that were taken, and the vacation that they added, in whichever leave year. If another tab has just painted all of a bridge, that one isn't counted. If none can be taken, it says that your plan has changed.
- After a press from the keyboard, the focus is on the list, and Tab goes to its first bridge.

## Where the brief was silent

- Only vacation comes out of the balance. Sick, family and unpaid leave are just counted.
- A rate such as 1.25 is credited in whole half days, and the remainder waits for later months.
- Leave can be used on the day that it's credited, and on the day that it expires.
- You may paint more than you have. The debt is paid from the next days to arrive, and blocks only the bridges that would add to it.
- One week and one rate hold from the **Count from** date onward. If yours change, move that date and enter what you had then.
- Once the plan is yours, a **Count from** that differs from the saved one, earlier or later, needs both **Days left** figures afresh. Each that you haven't edited since opening the form goes blank, and comes back if you put the saved date back. Save refuses while either is blank, and 0 will do. If another tab moves the date while the form is open, any date needs them afresh.
- When you move **Count from** later, the form asks what's left of each extra that began before the new date and can still be used on it. The extra then has that amount from the new date, or is removed at 0. One Undo takes back the whole save.
- If another tab changes your week, your allowance or the example's country while the form is open, Save asks before it replaces them.
- A bridge begins after today, and takes in a holiday that frees working time. Suggestions don't overlap, and each is affordable by itself, so the list changes when you take one.
- Public holidays follow today's national rules, with no regional or one-off days.
- Where a country observes a weekend holiday on a weekday, you get one of the two days. It's the holiday's own date if you work on that weekday, and at least as much as on the observed one. Otherwise it's the observed day, which is the same for everyone in the country. Employers differ, so you can add the other day as your own, under **Holidays**.
- A public holiday that you untick stays unticked in every year.

## Limits

- Apart from asking about extra days, moving **Count from** starts the books afresh, so a fraction that was waiting is dropped.
- Moving **Count from** back doesn't restore an extra's earlier amount.
- A new working week applies to the past too, back to **Count from**.
- An unticked holiday follows its name to any other country that has one of that name.
- A saved plan that can't be read is replaced at your first change.
- A request is ticked or unticked whole, even after you add a day to it.
- The printed sheet has no key to the kinds of leave and none of the year's figures, and includes any preview that's on show. It's drawn smaller if the chart's labels stack up.
- A screen of 320 px scrolls sideways, and a plan that spans the century can take minutes to draw.
- A bridge needs a whole free day on each side.
- Spending expiring days takes the best bridge each time, which may not be the best combination.
- A browser that's killed may lose the last minute of changes.
- A leave year starts only on the first of a month. One starting month holds from **Count from** onward, with no short year in between.
- Dates run from 2000 to 2099, and no bridge asks for leave after that. Days outside those years can't be painted, even where a leave year shows them.

## Stet's parts

It uses the look, icons, dialog, toasts, tabs, menus, tooltips, shortcuts, uploads, extra/undo and extra/data_table. The calendar isn't a data_table grid, since a sweep covers a run of dates that wraps from row to row, and not a block of cells. A day's details go on one line under the calendar, since a tooltip would cover the days that you're about to sweep.
