# Reviews

## January 8, 2027, at 5df6d7b

I drove the built site in Chromium with real mouse, touch and key events, with today as March 1, 2027. In the cases below she works Monday to Friday, counts from January 1, 2027, starts with nothing, gets her days all at once and has no limit, unless it says otherwise.

### Bugs, worst first

In all three, the second half of a double press on Take all acts on something else. README.md says "A double click or a double tap is one press, and one Undo takes it all back", and the ticket says that the press changes only the listed bridges, and that its message agrees with the calendar.

**1. A double click on Take all paints a day that's in no bridge, and overdraws her.**
- Input: the United States, 24 days a year, and every other Friday off, entered as 26 holidays of her own named "Friday off", from January 8, 2027. In a window of 1024 × 768, scroll to the bottom, so that all 20 bridges show. Double-click the middle of Take all with a mouse, without moving it.
- Right: "Took 7 bridges for 24 days.", figures of 24, 24, 0 and 0, and an empty calendar after one Undo. A single click gives that message and those figures.
- Seen: the same message, but December 17 is vacation too. The figures are 24, **25**, 0 and **−1**, with "Overdrawn from Dec 17, 2027 until Jan 1, 2028, by up to 1 day." One Undo takes back only December 17. It happened at 960 × 1000 too, and not with a double tap.

**2. On a slow phone, a double tap on Take all also spends her expiring days.**
- Input: the ticket's case 1 (England and Wales, an April year from April 1, 2026, 25 days, a limit of 5 to use by June), showing 2027–28. Use a touch screen of 390 × 800, with Chromium's CPU slowed 6 or 10 times. Scroll Take all as near the middle as it goes, and tap its center twice, 150 to 250 ms apart, without waiting for the page to answer the first tap.
- Right: just "Took 4 bridges for 15 days.", with 30, 15, 10 and 5. The bridge of Dec 25 – Jan 9 came on offer afterward, so it's left for her to choose.
- Seen: "Rescued 4 days with 1 bridge." as well. January 4 – 7, 2028 is vacation, the figures are 30, **19**, **6** and 5, and one Undo takes back only those four days. It happened in 5 of 7 tries at 6 times slower, both tries at 10, and none at full speed or 4 times slower. I had no real phone.

**3. A double click on Take all changes the size of the bridges on offer.** This one does little harm.
- Input: Austria, 25 days a year and a limit of 5. At 1024 × 768, scroll to the bottom and double-click the middle of Take all.
- Right: the list stays at "Spend up to 4 days".
- Seen: it goes to "Spend up to 7 days". The ticket's case 4 does the same if the click is near the button's top edge.

### For the owner to decide

Each of these follows README.md, or isn't ruled out by it, but could cost her days.

- **Should moving Count from later ask again for her opening days?** It asks about extras, but keeps the old "Days left" figures. With 5 from last year and 2 a month, she takes February 1 – 5, and would carry over 24. She moves Count from to March 1 and saves, and would carry over 25.
- **Should moving it back warn her?** With 30 days and an extra of 3 from January 10 to December 31, she takes February 1 and 2, and would carry over 30. She moves Count from to March 1, says that 1 is left, and later moves it back to January 1. The two days are charged again, and she'd carry over 28.
- **Should a new working week warn that it changes the past?** She took two Fridays off in February, and stops working Fridays in March. Unless she moves Count from too, she gets those two days back.
- **Should an unticked holiday follow her to another country?** Unticking Labor Day in the United States, which is in September, unticks May 1 in France.
- **Should a damaged plan be offered for download?** The warning goes at her first stroke, which saves the example in its place. The old text is still in the browser's storage, but the page gives her no way to get it.

### What else I tried, and found no bug in

- 150 random plans against a model of my own, with any starting month, rate, limit and deadline, short days, half holidays, extras and debts. The year's figures and each month's balance agreed. So did 119 presses of Take all and 117 of Spend: no new debt, only future working time changed, the cost in the message, and one Undo. Spend changed no balance from the year's end onward.
- Odd numbers in the allowance and extras forms, shortcuts inside dialogs and after a button has gone, and the letter, its email link and the calendar file.
- Size. A plan from 2000, or one with leave in 2099, answers in about a second or less. With both and 52 yearly holidays of her own, it takes 9 seconds to open, and 136 at 366 days a year. I don't count that, since nobody has such a plan.
- At 320 px wide the page is 341 px, because of the Erase button. That was known already.

I didn't try printing, two tabs at once, restoring a backup, or any other browser.
