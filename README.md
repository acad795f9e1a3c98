# Flexible Hours Balance

This page is a work log for someone on flexible hours. You type when you started, stopped and took lunch,
and it keeps your balance of hours over or under contract. It says when you can go home today, and which days
to take off before hours are lost. It has no server, and your log stays in your browser.

    stet run --watch    # serves the page at the address that it prints, and needs Node 22.15 or later
    stet prove          # proves the claims
    stet test           # runs the tests, a few of which need Chromium
    stet release        # writes the site to site/dist

It's written in Stet, whose pages are experimental, and has been tried in no real browser but Chromium.

## Logging your first day

The first screen suggests 8h from Monday to Friday, with 30m of break once you've worked over 6h. These steps
work on any date, in a browser that has no log yet.

1. Type `8` under Sat and Sun, so that every day is a workday. Set "Count from" to yesterday, and press
   **Start my log.** The page says "1 past day is missing times, so your balance may be too low."
2. Press the **Fill in** button beside that. Type `8` in "Started", `12` in "Lunch from", `12:20` in "Lunch to"
   and `5` in "Stopped". The dialog says "+30m 8h 40m worked, less 10m of missing break, against 8h owed."
3. Press **Save.** The balance is "+30m".
4. In today's panel, type `8` in "Started" and press Enter. The page says "You can go home at 16:30", or
   "You can go home now" if that time has come. Instead of typing, you can stamp times with the panel's buttons.

To begin your own log afterwards, press **Erase everything** in Settings. The page has three screens:

- **Overview** has today, the balance, the advice and a calendar. Choose a day there to correct it, or to mark
  leave, a public holiday, sickness or flex time off, for a whole day, a half day or a run of days.
- **History** has a chart of the balance, and a statement for each month.
- **Settings** has dated contract changes, such as a move to part time, your usual extra and your notice, and
  backups and a timesheet.

**Try this example,** on the first screen, shows them all with a made-up log.

## What is proved, and what is only tested

It's proved that each month adds up to the minute, that only the missing part of a break is deducted, and that
a day of paid leave leaves the balance unchanged. In the rules below, the rest of a bullet after **Proved:** holds
for every input to the functions in site/src/rules and site/src/forms that the page calls. No other rule is
called proved. The proofs are about calls that return, and they rest on Stet's calendar.

They stop where values come in and go out, so these jobs are **only tested:**

- The page reads what you type, reads the device's clock, and picks a weekday's hours from a contract.
- It gives the rules the right log, month and time, and draws their answers. Tests read the figures, the
  timeline, the chart and the warning back.
- It handles storage, several tabs, Undo, backups and the timesheet. That includes what each form was opened on,
  keeping your typing in its field, telling you when that isn't saved, and leaving no copy of an erased log.
- The parts add up end to end. On generated logs, the statements are compared with a plain walk through the
  calendar, and worked out again after going home or taking a day off as advised. The warning, the offers and the
  plan are compared with a slow version that books each day to try it.

## The rules

Your employer may see some of these differently. The limits among them are settled, and the page is meant to
behave this way.

### The balance

- **Proved:** Each month's opening balance plus time credited, less time owed and forfeited, equals its closing
  balance to the minute, and the next month opens with that. The first month opens with the balance that you gave,
  and no month is skipped or repeated from there to a year ahead. Time credited and owed are the sums of the
  month's days, each counted once.
- A month has the carryover limit of its last day, so a lower limit from 1 April first applies on 30 April. There's
  no limit on a deficit. **Proved:** No more than the limit is carried over. Nothing is forfeited that could have
  been kept, and a deficit is never written off.
- **Proved:** The balance so far counts every past day of the log, and no future one. Today counts once its stop has
  come, or if it's wholly off, so today's work is never in the balance before its stop.
- A past workday with no times is owed in full, and one that was never stopped counts up to its last time. The page
  points these out until they're filled in. **Proved:** A past day is marked as needing times if it has no stop, and
  either work was due or you had started.
- The **plain forecast** runs a year ahead. It supposes that you work your contract hours, apart from what you've
  entered.

### Breaks

- **Proved:** The minutes worked are just those that your times put at work, and the rest between the start and the
  stop are breaks. Only the missing part of a required break is deducted, by the rules of that day's contract, and
  never more than was worked.
- A break rule applies as soon as you've worked more than its hours, before any deduction. So with no break, 9h 10m
  loses 45m, and 6h 10m earns 5h 40m, which is less than stopping at 6h. Breaks of any length add up.
- If you choose, a contract phases the deduction in instead. **Proved:** A phased deduction is exactly the least work
  that would have had to be a break to keep every rule, and with it, working longer never earns less.
- A break counts only if you come back from it. Going home from one ends the day where it began, and the time to go
  home allows for that.

### Typing times and lengths

- Type a time as `830`, `8:30` or `5pm`. A start of `7.30` is 07:30. A time takes no comma, so `8,30` is refused.
- A bare time such as `5` or `5:30` is in the afternoon if it would otherwise come before the start. One in full,
  such as `05:30` or `10:45`, is taken as it stands. A start of `1` is 01:00, even after a morning off, and nothing
  warns you, so type `13` or `1pm`.
- A length such as `7.5`, `7.75` or `8.00` is decimal hours, and `3 20` is `3:20`. A bare number is hours in a
  contract or a balance, even `320`, except that in a minimum break it's minutes, so `1` is one minute.
- Every field refuses a length such as `7.30`, with no unit and exactly two digits, 01 to 59, after its point or
  comma. The message shows both ways to say it, here `7:30` and `7.30h`.
- The types require that a day's times are in order, and that a day that's wholly off has none. That's checked as the
  page runs, and whenever a saved log or a backup is read.
- Clock changes are ignored, so a shift across one is an hour out.

### Today's times

- Today's times are saved as you leave a field, and none moves to another field while you type. Breaks may be in any
  rows, in any order. They're put in order after a reload, or when a button, Undo or another tab changes the times.
- Times that can't be saved yet are kept until midnight, unless today's saved times change. The page says when it
  drops them, and the browser asks before you leave them.
- The buttons always work, and are those for what your times say that you're doing this minute. Pressing one drops
  all of today's times that are later than now, and then stamps. The page says which it dropped, and one Undo puts
  everything back. **Proved:** A stamp changes only that day, and never changes which earlier minutes were work,
  whatever is typed ahead. A day's first stamp starts it at that minute. Once you've started, every stamp takes
  effect and leaves no later time.
- Today's stop is a plan until its minute comes, when the day is done by itself. Until then, the balance so far and
  the timesheet leave today out, while the forecast, the warning of a loss and the offers use the planned stop.
  Today's panel advises as it would with no stop, and adds that stop and what it would come to.

### When to go home

- Breaks that you type ahead are taken as planned, but don't keep you once the hours are done. **Proved:** The time
  to go home is the first minute, from now until midnight, at which leaving earns the work that today asks for, even
  with a break typed ahead. If you follow it with the buttons, keeping to your typed breaks and coming straight back
  from one with no end, the day comes to what it supposed.
- The page warns you when staying on would leave today short. **Proved:** The warning names the first minute that
  would leave you short again.
- A time to stop "to bring your balance to zero" does so to the minute. One "to forfeit nothing this month" shortens
  today by exactly what this month would forfeit with no planned stop. They appear only if they're exact. That is
  **checked on every call,** and what's proved is just that no answer skips the check. Finding such times, and working
  out what the month would forfeit, are only tested.

### Working past midnight

- To stop at 01:30 the next morning, type `25:30`. Such a time needs its colon, so `2530` is refused. The day is a
  past day from midnight, and is in the balance from then, even if it stops at `27:30`.
- Two days' times may overlap, and the minutes that they share are credited twice, with no warning.
- Today's panel offers **Stop yesterday's shift now** whenever that can be done, even on a day off. **Proved:** It can
  be done just when it's before 06:00, today has no times, and yesterday is in the log with a start and no stop. A
  start that's typed ahead, such as `25:00`, has to have come.
- The button stops yesterday as that day's own buttons would, at a time such as 24:30, or where a break that you're
  still on began. It drops and names any later times, and one Undo takes it back. **Proved:** It gives yesterday a stop
  and changes no other day. It keeps every minute that your times had at work until now, and adds none.
- The page doesn't guess whether you're still at work, so until you stop yesterday, it counts up to its last time.
  Once the button has gone, choose the day in the calendar and type its stop, such as `30:15`.

### Absences

- **Proved:** A day of paid leave leaves the balance unchanged, as does a public holiday or a sick day. A flex day off
  costs exactly that day's hours. A half day covers its half, and a day with no leave is paid none.
- Half a day is half of that day's hours, and the morning gets an odd minute. Half a sick day covers its half whatever
  you work, so on an 8h day, six hours of work and a sick afternoon gain 2h.
- A day that's wholly off takes no times, so work on a public holiday can't be credited on top of it. Marking a whole
  day as any absence hides its times, and saving erases them without a word.
- Public holidays are marked by hand, and leave isn't counted against an allowance.
- A repeated absence gives a morning the run's morning, and an afternoon its afternoon. The editor's count includes
  the days of which it fills only half. **Proved:** Saving a day changes no other, except that a repeat fills each half
  that's still work, on the later days in its range that have contract hours and no times. On its later days, it never
  replaces times, a note or another absence, and leaves no work due on a day without times.
- So a run of days off is corrected or cleared a day at a time. Repeating another absence over it changes only its
  first day, and doesn't say that the others were passed over.
- Leave doesn't follow a change of workdays. A day that becomes a workday within a run of leave is owed in full, and
  is pointed out only once it's past.

### Contract changes

- **Proved:** Adding or removing a change leaves every earlier day's terms and figures as they were. So does moving
  one, for the days before both its dates. No contract form touches your times, or gives a change a new date before
  the log's first day.
- Such a date is refused with a message that names the first day. A change that's already saved with one still
  applies, and can be removed or have its terms corrected. Other changes in the past need no confirming. "Add a
  change" suggests the first of next month, or the log's first day if that's later.
- A new change alters only the terms that you edit. Every other term follows the contract in force on the date that
  you choose, even if another tab changes that, and nothing moves while the date is blank. **Proved:** A new change
  saves the terms that its form marks as edited, and alters no other of the contract in force on its date. It leaves
  every other change as it was.
- Each weekday's hours is a term, and so are the carryover limit and the daily maximum. The break rules together are
  one, with whether they're phased. A term is marked as edited once you type in it, even just what it showed, but an
  empty row for a break rule isn't an edit. Marking them, and showing the terms of the date, are only tested.
- Redating a saved change keeps its terms.
- If a later change is saved, a contract's form names the last day on which its terms apply. The later change isn't
  altered, so a new maximum ends there unless that change has it too.

### The daily maximum

- A contract may have a daily maximum, from 1h to 24h. Blank means none, as in a new log, an old log or an old backup.
- A day is credited its work, less any missing break, plus its paid absence, or its own contract's maximum if that's
  less. What's cut isn't forfeited, and your times and minutes worked stay as typed. **Proved:** No day is credited
  more than its maximum, in a statement or at your pace, except that a day whose paid absence alone is over it is
  credited just that absence. A missing break is deducted first, and then only what's over the maximum is cut. With no
  maximum, nothing is cut from a day, your pace, an offer or a time to stop.
- The balance, the statements, your measured extra, both forecasts and the advice go by what's credited. A time to
  stop isn't given if the maximum puts its aim out of reach. **Proved:** There's no time to go home if the maximum
  wouldn't credit the work that today asks for.
- A day that's cut says by how much, and so does the timesheet's last column. While you're at work, the time that's
  "done" is after any missing break but before the maximum, and today's panel says how far you're over. **Proved:**
  That figure is just what the maximum cuts from your work so far.
- A maximum below a day's contract hours is accepted, and paid absence is never cut. With 8h owed and a maximum of 6h:
  - A day of leave is credited 8h. A half day covers its half, and work is credited only as far as there's room.
  - A workday falls at least 2h short, in the forecast too, and has no time to go home.
  - An offer uses what it takes off that forecast, so 6h for a whole day and 2h for an afternoon. Few are made while
    the forecast sinks, since time off would deepen a later deficit.

### Your pace, and the warning of a loss

- An **ordinary day** has contract hours and no absence in either half. It's a **free workday** if it has no times.
- Your **usual extra** is the average gain of the log's latest 20 ordinary days before today that have a stop, rounded
  down. It's 0h if that's negative, or with fewer than five such days, and it may be over 4h. Days before the log's
  first day don't count. In Settings you can type your own, from 0h to 4h, and blank means the measured one.
- The warning, the offers and the plan use a forecast **at your pace,** and all else uses the plain forecast. Each
  ordinary day with no stop gains your usual extra, from today until the forecast's first month ends. While today has
  a start and no stop, it's credited what stopping now would earn, if that's more. Neither takes a day past its maximum.
- Telling which days are ordinary and which have a stop, choosing between a typed extra and the measured one, and
  **adding your extra to the right days are only tested.** Every loss and saving below is proved of that forecast, and
  so relies on those tests. **Proved:** Averaging your measured extra, and adding an extra to one day, are done as above.
- A loss is pointed out up to two months after this one, or after the first if the log hasn't begun. The warning says
  "at your pace" when it differs from what that month's statement forfeits. **Proved:** You're warned of the first loss
  at your pace in those three months, if there is one. That's never later than a loss that their statements show.
- Only that first loss is pointed out. A small one that can't be helped hides a larger one in a later month, until its
  own month is over.
- Your **notice** is 0 to 21 calendar days, and 1 until you set it. Nothing is offered before today plus your notice,
  though you can mark any day by hand. **Proved:** Neither your extra nor your notice changes a statement, or the
  balance that's read from it, and saving them changes nothing else in the log.

### Offers and the plan

- An **offer** is a day or an afternoon off. What it saves is the fall in the warned month's loss, at your pace, and
  whether it would overdraw you is judged by the plain forecast. **Proved:** An offer is on a free workday, between the
  end of your notice and the loss. It costs and saves what it says. It's for the afternoon when the whole day would
  overdraw you or save no more, and only then.
- The page shows only the best five offers. **Proved:** Of those workdays, every Friday that saves something and
  wouldn't overdraw you is offered. If no Friday will do, every other day that will is offered. Those that save most
  come first, and of those the latest.
- With no offer, the advice says why. A deficit on any day of the forecast, even months away, can block an offer, and
  the advice then says only that your balance can't pay, and doesn't name the day. **Proved:** If one of those workdays
  is left and nothing is offered, taking it off would overdraw you.
- The **plan** takes the first offer, then the first that there would be with that booked, and so on, until that month
  loses nothing or no offer is left. It doesn't look for the days that would save most together, so other days may
  save more. Taking the first offer at each step, and adding up what the plan uses, are only tested. **Proved:** Its
  days are in date order, and it never stops while its month loses something and an offer is left.

### Booking

- One button books the plan, and one Undo takes it back. A plan is out of date if its month, its days or any of its
  figures would now differ, and the page then says so. **Proved:** A plan is booked if it's still the plan that your log
  gives, and refused otherwise. It books all of its days or none, and they're free workdays that respect your notice.
  The warned month's loss, at your pace, then falls by exactly what the plan said it would save.
- **Proved:** A single offer is booked if its workday is still free, respects your notice and wouldn't overdraw you, and
  is refused otherwise. It changes only that day. Booking a plan or an offer never puts you in deficit, or deeper in one,
  on any day of the plain forecast, whatever your usual extra.
- No button books time off that you weren't shown, which is only tested. A press books just the plan, day or afternoon
  that its button showed as it began, judged by the saved log and the clock as it ends. If you press straight from one
  of today's fields, that time is saved first, which may put the plan out of date. If a button moves and your press
  misses it, nothing is booked.

### Saving, other tabs and getting a log back

- Apart from today's times, a form keeps nothing until you press its button.
- If another tab has changed a day, a contract, the starting point, or your extra or notice since you opened its form,
  your save is refused, and the page says so. It also says so if you save just after another tab has erased the log, or
  started one. **Proved:** A form won't replace a day, a contract or the starting point that has changed since the form
  showed it. A day's or a contract's form that's refused changes nothing. It's refused only for such a change, a field
  that can't be read, or a date that's missing, taken or out of range.
- In Settings, what you type stays until you press save, or leave the screen. If the form's saved values changed
  meanwhile, whether by another tab, Undo or a restore, that save is refused, and the form then shows them. A form that
  you haven't typed in just follows them.
- Undo and Redo are at the top right. They keep your last 50 changes, until a reload or until another tab saves. Each
  time that you type for today is one change, and only Undo brings back a log that a restore replaced.
- It's only tested that a restore takes the step that replaces your log whenever you have one. **Proved:** That step does
  nothing until you confirm it, and nor does "Erase everything". These two rest on Stet's experimental model of a page.
- A backup replaces a log that can't be read without asking. That log's copy stays in the browser, but is no longer
  offered for download.

## The code

In site/src, rules/ has the arithmetic and its claims. The advice on days off is built up there by pace, forecast,
time_off, offer and plan, in that order. forms/ turns typed text into values, and each form's draft has a `save` that
changes the log. views/ draws them, and saves a draft through views/saving.stet. state.stet holds the log, and every
change that can be undone goes through its `change`. At the top, saved/ records the log's layout, and proofs/ keeps the
proofs that took a long search. The page tests share their helpers in pages.tests and views/today_pages.tests.

The page uses Stet's look, tabs, dialogs, toasts, tooltips, shortcuts, uploads, icons, undo and data table. The calendar
isn't a data table, since it's a grid of buttons with nothing to sort. The chart and the timeline are drawn by hand,
since this copy of Stet has no part for them.
