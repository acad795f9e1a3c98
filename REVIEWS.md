# Reviews

The three bugs below have since been fixed, and the owner has answered every question. README.md has the answers.

## 8 January 2027, at 5513c2b

I drove the built page in Chromium, at desktop and phone widths, and found two small bugs in its forms.
I found none in the arithmetic.

- On 120 random logs with half days, contract changes and maximums, a separate minute-by-minute model
  agreed with the balance, the statements, the time to go home and the warning. The 83 plans that I booked
  saved what they said, and none overdrew.
- I tried midnight, month's end, a clock change, odd maximums, double presses, Undo's keys in a dialog,
  two tabs, restoring and undoing that, a backup and a saved log cut short, erasing, and formulas in notes.
- With a daily log from 2000 and a contract change each month, no step took a second. Nor did a 91-day plan.

Unless it says otherwise, each case has the first screen's contract, and a log from Monday 1 March 2027 at 0h.

### Bugs

**1. A break typed into today's second row is split across two rows, and only its start is saved.**

- Input: it's 10:20 on 1 March, and she started at 08:00. She leaves Lunch empty for later, presses
  "Add a break", and in the new row types `10:00`, Tab, `10:15`, Tab.
- Right answer: a break from 10:00 to 10:15 is saved, and she's at work. The times make sense together,
  and the same keys in the day's editor save just that.
- What it did: `10:00` jumped to "Break 1 from", and `10:15` stayed in "Break 2 to". The page said
  "Not saved yet. Type when the break began.", though she had, and saved her as on a break since 10:00.
  Left like that, at 16:30 it said to go home at 22:30, and "Call it a day" ended the day at 10:00, with −6h.

**2. Another tab's save wipes what she has typed in Settings, and her own save is then called a success.**

- Input: open Settings in two tabs that are both awake. In the first, type `+3:20` as "Balance before
  that day". In the second, save 2 March as "Count from". In the first, press "Save starting point".
- Right answer: "your save is refused, and the page says so", as README.md has it for a starting point,
  an extra or a notice that another tab has changed. A contract's form does that.
- What it did: the field went back to `0h` with no message. The button then said "The starting point is
  saved.", and the opening balance was still 0h. Likewise, a usual extra of `30m` was dropped when the
  other tab saved a notice of 5, and the page said "Your extra and notice are saved."

### For the owner to decide

These look deliberate, but each could hurt. I saw them all.

- **Should a maximum below a day's hours be refused?** README.md asks this too. With 8h owed and a maximum
  of 6h, a day of leave is credited 8h, against the ticket's "must hold", and each full workday loses 2h.
- **Should a start of `1` mean 01:00 after a morning off?** Sick in the morning, a start of `1` and
  "Stop now" at 17:05 gave 16h 05m worked and +11h 20m, with no warning.
- **Should a minimum break of `1` mean one minute?** A bare number is hours in the contract's other fields,
  and README.md doesn't give this exception. With "Over 9h needs `1`", a day of 10h with a 30m lunch
  lost nothing, where a rule of one hour takes 30m.
- **Should the buttons follow her past midnight?** At work since 16:00, at 00:30 she's offered only
  "Start now", and yesterday counts −8h until she types its stop. The page does point that day out.
- **Should two days' times be allowed to overlap?** A stop of `26:00` on 1 March, and 00:30 to 02:00 on
  2 March, credit the same 1h 30m twice, with no warning. A stop of `27:30` is also in the balance at 00:05.
- **Should clock changes count?** In Berlin on 28 March, three hours between the two buttons were credited 4h.
- **Should the plan look for the most that it can save?** The log opens on 22 March at +8h, it's 07:00 that
  day, and the extra is 2h. The plan is Friday 26 March, which uses 8h and leaves 4h to be lost. The
  afternoons of 25 and 26 March also use 8h, and leave 2h.
- **Should a replaced log be easier to get back?** Undo keeps 50 changes, and each time typed for today is
  one, so 55 of them put the log from before a restore out of reach. A log that can't be read is replaced
  by a backup without a question, and its copy is kept but no longer offered for download.

## 8 January 2027, a second look, at b09c7ec

I drove the released page in Chromium, by mouse, keys and touch, and looked where the review above didn't.
I found one small bug, in booking a plan. The code is unchanged, so the two bugs above are still open.

- I took about 2,000 random steps over the ends of months, a new year and a leap day. Today's fields held
  the saved times, each run's figures matched a fresh tab's, and Undo led all the way back.
- I killed the browser just after a stamp, set the clock back, froze a tab, came Back to an old page, and
  saved in two tabs at once. Nothing was lost. Full or blocked storage is reported, and erasing left no copy.
- I tried impossible dates for a repeat, restoring one file twice, sorting 88 statements, a timesheet
  with a deficit, dark mode, and pressing buttons straight from a field. At 320 px wide, a second break
  makes the labels of today's fields overlap a little.

Unless it says otherwise, each case has the first screen's contract, and a log from Monday 1 March 2027 at 0h.

### Bugs

**3. "Book it", pressed straight after typing a time, books a plan that she wasn't shown.**

- Input: a phone of 390 × 844, and a log that opens at +13h. It's 16:00 on 1 March, and she has been at
  work since 08:00, with lunch from 12:00 to 12:30. She types `1830` in "Stopped", and with the cursor still
  there, taps "Book it" under "Take the afternoon of Friday 26 March off. That uses 4h of your balance".
- Right answer: nothing is booked, and she's told that the plan is out of date, since her stop changes it.
  README.md says: "If it's no longer the plan that your log gives, nothing is booked, and the page says so."
- What it did: it booked all of 26 March, which uses 8h, and said "You have Friday 26 March off." Undo
  takes that back. It did the same by touch at 820 px wide, and by mouse at 800. At 360, 412, 1000, 1280 and
  1920 px, the press booked nothing and said nothing.
- It can be another month. Open at +11h, with a limit of 5h from 1 April, and type `1500` on that phone.
  The same offer of the afternoon of 26 March then booked all of Friday 30 April.

### For the owner to decide

These look deliberate, but each could hurt. I saw them all.

- **Should a loss that can't be helped hide a larger one that can?** The log opens on 11 March at +40h 05m,
  the limit falls from 40h to 10h on 1 April, and her notice is 21 days. That day the advice has only March's
  5m, and offers nothing. Opening at +40h, it warns of April's 30h and plans four Fridays. By 1 April, when
  she is warned, her notice rules out two of them.
- **Which terms should "Add a change" begin with?** It's 10 March, and 6h days are saved from 1 April. She adds
  a change, dates it 15 March and types only a daily maximum. The form still has April's hours, so she's
  part time from 15 March. And the maximum ends on 1 April. Neither is pointed out.
- **Should a run of days off be correctable as a run?** With paid leave from 8 to 12 March, she changes 8 March
  to flex time off, repeated until 12 March. Only 8 March changes, so the forecast falls by 8h and not 40h, and
  nothing says that four days were passed over. "Clear day" also takes one day at a time.
- **Should leave follow a change of workdays?** Working Monday to Thursday, she marks leave from 8 to 19 March,
  and then moves to Tuesday to Friday from 8 March. The Fridays aren't leave, so each costs 8h, and is pointed
  out only once it's past.
- **Should work on a public holiday count?** Marking a day with 08:00 to 13:00 as a holiday hides its times,
  and saving erases them without a word. There's no way to have both the holiday's 8h and the work.
- **Should a distant deficit block today's offer, or be named?** The log opens at +13h, and 27 and 28 December
  are flex days. 3h will be lost in March, but nothing is offered, and beside the +13h the advice says only
  "Your balance can't pay for a day or an afternoon off yet."
- **Should a time take a comma?** The time fields ask a phone for its decimal keypad, which in many countries
  has only a comma. `8,30` is refused, though lengths take a comma. `830` works, but `2530` is refused too.
  I didn't try a real phone.
