# Reviews

The bugs in both reviews below have since been fixed, and the owner has settled their questions. README.md has the rules and limits that hold today.

## January 8, 2027, at 5df6d7b

I drove the built site in Chromium with real mouse, touch and key events, with today as March 1, 2027. In the cases below she works Monday to Friday, counts from January 1, 2027, starts with nothing, gets her days all at once and has no limit, unless it says otherwise.

### Bugs, worst first

In all three, the second half of a double press on Take all acts on something else. README.md says "A double click or a double tap is one press, and one Undo takes it all back", and the ticket says that the press changes only the listed bridges, and that its message agrees with the calendar.

**1. A double click on Take all paints a day that's in no bridge, and overdraws her.**
- Input: the United States, 24 days a year, and every other Friday off, entered as 26 holidays of her own named "Friday off", from January 8, 2027. In a window of 1024 × 768, scroll to the bottom, so that all 20 bridges show. Double-click the middle of Take all with a mouse, without moving it.
- Right: "Took 7 bridges for 24 days.", figures of 24, 24, 0 and 0, and an empty calendar after one Undo. A single click gives that message and those figures.
- Seen: the same message, but December 17 is vacation too. The figures are 24, **25**, 0 and **−1**, with "Overdrawn from Dec 17, 2027 until Jan 1, 2028, by up to 1 day." One Undo takes back only December 17. It happened at 960 × 1000 too, and not with a double tap.

**2. On a slow phone, a double tap on Take all also spends her expiring days.**
- Input: the ticket's case 1 (England and Wales, an April year from April 1, 2026, 25 days, a limit of 5 to use by June), showing 2027–28. Use a touch screen of 390 × 800, with Chromium's CPU slowed 6 or 10 times. Scroll Take all as near the middle as it goes, and tap its center twice, 150 to 250 ms apart, without waiting for the page to answer the first tap.
- Right: just "Took 4 bridges for 15 days.", with 30, 15, 10 and 5. The bridge of Dec 25 – Jan 9 came on offer afterward, so it's left for her to choose.
- Seen: "Rescued 4 days with 1 bridge." as well. January 4 – 7, 2028 is vacation, the figures are 30, **19**, **6** and 5, and one Undo takes back only those four days. It happened in 5 of 7 tries at 6 times slower, both tries at 10, and none at full speed or 4 times slower. I had no real phone.

**3. A double click on Take all changes the size of the bridges on offer.** This one does little harm.
- Input: Austria, 25 days a year and a limit of 5. At 1024 × 768, scroll to the bottom and double-click the middle of Take all.
- Right: the list stays at "Spend up to 4 days".
- Seen: it goes to "Spend up to 7 days". The ticket's case 4 does the same if the click is near the button's top edge.

### For the owner to decide

Each of these follows README.md, or isn't ruled out by it, but could cost her days.

- **Should moving Count from later ask again for her opening days?** It asks about extras, but keeps the old "Days left" figures. With 5 from last year and 2 a month, she takes February 1 – 5, and would carry over 24. She moves Count from to March 1 and saves, and would carry over 25.
- **Should moving it back warn her?** With 30 days and an extra of 3 from January 10 to December 31, she takes February 1 and 2, and would carry over 30. She moves Count from to March 1, says that 1 is left, and later moves it back to January 1. The two days are charged again, and she'd carry over 28.
- **Should a new working week warn that it changes the past?** She took two Fridays off in February, and stops working Fridays in March. Unless she moves Count from too, she gets those two days back.
- **Should an unticked holiday follow her to another country?** Unticking Labor Day in the United States, which is in September, unticks May 1 in France.
- **Should a damaged plan be offered for download?** The warning goes at her first stroke, which saves the example in its place. The old text is still in the browser's storage, but the page gives her no way to get it.

### What else I tried, and found no bug in

- 150 random plans against a model of my own, with any starting month, rate, limit and deadline, short days, half holidays, extras and debts. The year's figures and each month's balance agreed. So did 119 presses of Take all and 117 of Spend: no new debt, only future working time changed, the cost in the message, and one Undo. Spend changed no balance from the year's end onward.
- Odd numbers in the allowance and extras forms, shortcuts inside dialogs and after a button has gone, and the letter, its email link and the calendar file.
- Size. A plan from 2000, or one with leave in 2099, answers in about a second or less. With both and 52 yearly holidays of her own, it takes 9 seconds to open, and 136 at 366 days a year. I don't count that, since nobody has such a plan.
- At 320 px wide the page is 341 px, because of the Erase button. That was known already.

I didn't try printing, two tabs at once, restoring a backup, or any other browser.

## January 8, 2027, again, at 7de7bbd

I looked where the review above didn't: scrolling by touch, the other buttons, printing, backups, two tabs and the clock. The code is the same, so its three bugs are still open. I drove the built site in Chromium 156, with the same today and the same defaults. Touch was emulated, and I had no real phone, printer or other browser.

### Bugs, worst first

**1. On a phone, touching the calendar to stop a scroll erases or books the day under her finger.**
- Input: Germany, 30 days a year, and vacation from March 30 to April 23, for figures of 30, 19, 0 and 11. On a touch screen of 390 × 800, flick the calendar up from (150, 700) to (150, 360), and let go. While it's still gliding, 100 to 480 ms later, touch (150, 450) to stop it, and lift the finger.
- Right: the page stops, and her plan stays as it was. That's how a scroll is stopped on a phone, and Chromium itself sends no click for that touch. The project's own test says "a scroll paints nothing".
- Seen: her saved plan changed in 13 of 20 tries, with no message. In 7, a booked day such as April 14 was erased, for 30, **18**, 0 and **12**. In 6, a day such as March 10 became vacation, for 30, **20**, 0 and **10**. The figures are off the screen by then. On a phone the bridges and requests are below all twelve months, so she scrolls over them often.

**2. A double press on a dialog's Close or Save erases or books the day behind it.** This is like the first review's bug 1, but on other buttons, and with a finger too.
- Input: Germany, 30 days a year, a limit of 5 to use by March, and vacation from June 21 to July 2. On a touch screen of 820 × 1180, open Holidays, and double-tap the middle of Close.
- Right: the dialog closes, with figures of 30, 10, 15 and 5, as after a single tap. She never pressed the calendar.
- Seen, in 3 of 3 tries: June 24 is erased, with no message. The figures are 30, **9**, **16** and 5, and her request is now two, Jun 21 – 23 and Jun 25 – Jul 2.
- With her vacation on August 2 – 13 instead, a double tap on Close in Extra days books November 30 at 1024 × 768. A mouse's double click on Save in Week and allowance books September 3 at 820 × 1180. It depends on what's behind the button, and I didn't see it on a phone or at 1280 px and wider.

**3. On paper, every bridge's arch is over the wrong days.**
- Input: on a first visit in the United States, print the example to PDF with Chromium's default settings, on A4 or Letter.
- Right: as on the screen, "4 for 1" spans November 11 – 14, and "10 for 4" starts on December 24.
- Seen: each arch is three or four days too early. "4 for 1" runs from about November 7 to 11, and "10 for 4" from December 20 to 28. June's first arch runs out over the month's name. The dashed outlines are on the right days, so the sheet disagrees with itself. It's the same at 90%, and in a German plan.

**4. The year prints on two sheets, and the first has only the title.**
- Input: as in bug 3.
- Right: one sheet, or at least the title with the calendar.
- Seen: sheet 1 has just "Year of Days Off 2027". Sheet 2 has the calendar and the chart, and doesn't say which year they're for. All four plans that I tried took two sheets, on both papers. They fit on one at 90%, or with no margins.

### For the owner to decide

- **Should a day that's added to an unticked request be asked for?** She unticks August 2 – 6, which is approved already, and then paints August 9. That joins the unticked request, so the letter leaves it out. If she paints July 30 too, the request is ticked again, and the letter asks for all seven days. She can't ask for just the new ones.
- **Should printing leave out a preview?** If the pointer is on a bridge's card, the sheet has that bridge's days tinted and taken from each month's balance: 29 left in May, where she has 30. The line that says "Preview" isn't printed.
- **Should the sheet say what its colors mean, and give the year's figures?** It has no key for vacation, sick, family or unpaid leave, and none of the figures or written warnings.

### What else I tried, and found no bug in

- Backups: saving and restoring one with odd names and a rate of 2.08, Undo and Redo of that, and restoring over a damaged plan. A file that's cut short, empty, doubled, deeply nested or has a negative amount is refused, and changes nothing. One with a byte order mark or Windows line ends is read.
- Two real tabs: painting in turn and in the middle of the other's sweep, Undo in a tab that was frozen or reached by Back, and a restore while the other has the form open. Nothing was lost. When storage is full, she's told.
- The weekday holidays of all seven countries from 2027 to 2060, against rules of my own. Today's date at UTC+14, −11 and −3, and the list of bridges over midnight.
- Decimal commas in German and French, years such as 27 and 20270 in Count from, and sweeping and taking a bridge by keyboard.
- Slanted scrolls, a pinch, and a press outside a menu or a dialog, which paint nothing. A double press on a card, an arch or Spend booked no more than a single one, at full speed. On Spend it can add "No bridge fits…" beside "Rescued 12 days with 4 bridges."
