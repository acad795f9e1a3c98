# Reviews

## 8 January 2027, at 5513c2b

I drove the built page in Chromium, at desktop and phone widths, and found two small bugs in its forms.
I found none in the arithmetic.

- On 120 random logs with half days, contract changes and maximums, a separate minute-by-minute model
  agreed with the balance, the statements, the time to go home and the warning. The 83 plans that I booked
  saved what they said, and none overdrew.
- I tried midnight, month's end, a clock change, odd maximums, double presses, Undo's keys in a dialog,
  two tabs, restoring and undoing that, a backup and a saved log cut short, erasing, and formulas in notes.
- With a daily log from 2000 and a contract change each month, no step took a second. Nor did a 91-day plan.

Unless it says otherwise, each case has the first screen's contract, and a log from Monday 1 March 2027 at 0h.

### Bugs

**1. A break typed into today's second row is split across two rows, and only its start is saved.**

- Input: it's 10:20 on 1 March, and she started at 08:00. She leaves Lunch empty for later, presses
  "Add a break", and in the new row types `10:00`, Tab, `10:15`, Tab.
- Right answer: a break from 10:00 to 10:15 is saved, and she's at work. The times make sense together,
  and the same keys in the day's editor save just that.
- What it did: `10:00` jumped to "Break 1 from", and `10:15` stayed in "Break 2 to". The page said
  "Not saved yet. Type when the break began.", though she had, and saved her as on a break since 10:00.
  Left like that, at 16:30 it said to go home at 22:30, and "Call it a day" ended the day at 10:00, with −6h.

**2. Another tab's save wipes what she has typed in Settings, and her own save is then called a success.**

- Input: open Settings in two tabs that are both awake. In the first, type `+3:20` as "Balance before
  that day". In the second, save 2 March as "Count from". In the first, press "Save starting point".
- Right answer: "your save is refused, and the page says so", as README.md has it for a starting point,
  an extra or a notice that another tab has changed. A contract's form does that.
- What it did: the field went back to `0h` with no message. The button then said "The starting point is
  saved.", and the opening balance was still 0h. Likewise, a usual extra of `30m` was dropped when the
  other tab saved a notice of 5, and the page said "Your extra and notice are saved."

### For the owner to decide

These look deliberate, but each could hurt. I saw them all.

- **Should a maximum below a day's hours be refused?** README.md asks this too. With 8h owed and a maximum
  of 6h, a day of leave is credited 8h, against the ticket's "must hold", and each full workday loses 2h.
- **Should a start of `1` mean 01:00 after a morning off?** Sick in the morning, a start of `1` and
  "Stop now" at 17:05 gave 16h 05m worked and +11h 20m, with no warning.
- **Should a minimum break of `1` mean one minute?** A bare number is hours in the contract's other fields,
  and README.md doesn't give this exception. With "Over 9h needs `1`", a day of 10h with a 30m lunch
  lost nothing, where a rule of one hour takes 30m.
- **Should the buttons follow her past midnight?** At work since 16:00, at 00:30 she's offered only
  "Start now", and yesterday counts −8h until she types its stop. The page does point that day out.
- **Should two days' times be allowed to overlap?** A stop of `26:00` on 1 March, and 00:30 to 02:00 on
  2 March, credit the same 1h 30m twice, with no warning. A stop of `27:30` is also in the balance at 00:05.
- **Should clock changes count?** In Berlin on 28 March, three hours between the two buttons were credited 4h.
- **Should the plan look for the most that it can save?** The log opens on 22 March at +8h, it's 07:00 that
  day, and the extra is 2h. The plan is Friday 26 March, which uses 8h and leaves 4h to be lost. The
  afternoons of 25 and 26 March also use 8h, and leave 2h.
- **Should a replaced log be easier to get back?** Undo keeps 50 changes, and each time typed for today is
  one, so 55 of them put the log from before a restore out of reach. A log that can't be read is replaced
  by a backup without a question, and its copy is kept but no longer offered for download.
