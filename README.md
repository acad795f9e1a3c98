# Flexible Hours Balance

A personal work log that keeps your balance of hours over or under contract. It says when you can go
home today, and which days to take off before hours are lost. It has no server, and your log stays
in your browser. It's written in Stet, whose pages are experimental. It has been tried in no real
browser but Chromium.

    stet run --watch    # serves the page on this machine, and needs Node 22.15 or later
    stet prove          # proves the claims
    stet test           # runs the tests, a few of which need Chromium
    stet release        # writes the site to site/dist

## Using it

Set your hours, minimum breaks, carryover limit and any daily maximum on the first screen, or try the
example there.

- **Overview** has today. Stamp your times with the buttons, or type them as `830`, `8:30` or `5pm`.
  Choose a day in the calendar to correct it, or to mark leave, a public holiday, sickness or flex
  time off, for a whole day, a half day or a run of days.
- **History** has a chart of the balance, and a statement for each month.
- **Settings** has dated contract changes, such as a move to part time, your usual extra and your
  notice, and backups and a timesheet.

Undo and Redo are at the top right. They keep your last 50 changes, until a reload or until another
tab saves.

## Contract changes

- **A new change alters only the terms that you edit.** Every other term follows the contract in force on
  the date that you choose, even if another tab changes that. While the date is blank, nothing moves.
- Each weekday's hours is a term, and so are the carryover limit and the daily maximum. The break rules
  together are one, with whether they're phased.
- A term is edited once you type in it, even if you type just what it showed. An empty row for a break
  rule isn't an edit.
- Redating a saved change keeps its terms.
- If a later change is saved, a contract's form names the last day on which its terms apply. The later
  change isn't altered, so a new maximum ends there unless that change has it too.

## Working past midnight

- Before 06:00, if yesterday is in the log with a start and no stop, and today has no times, today's panel
  also offers **Stop yesterday's shift now,** even on a day off. A start that's typed ahead, such as `25:00`,
  has to have come.
- It stops yesterday as that day's own buttons would, at a time such as 24:30, or where a break that you're
  still on began. It drops and names any later times, and one Undo takes it back.
- The page doesn't guess whether you're still at work. Until you press it, yesterday counts up to its last time.

## The daily maximum

- A contract may have a **daily maximum,** from 1h to 24h. Blank means none, as in a new log, an old log
  or an old backup.
- A day is credited its work, less any missing break, plus its paid absence, or its own contract's
  maximum if that's less. What's cut isn't forfeited, and your times and minutes worked stay as typed.
- The balance, the statements, your measured extra, both forecasts and the advice go by what's credited.
  A time to stop isn't given if the maximum puts its aim out of reach.
- A day that's cut says by how much, and so does the timesheet's last column. While you're at work,
  today's panel says how far you're over.

**A maximum below a day's contract hours is accepted, and paid absence is never cut.** With 8h owed and
a maximum of 6h:

- A day of leave is credited 8h. A half day covers its half, and work is credited only as far as the
  maximum leaves room.
- A workday falls at least 2h short, in the forecast too, and has no time to go home.
- An offer uses what it takes off that forecast, so 6h for a whole day and 2h for an afternoon. Few
  are made while the forecast sinks, since time off would deepen a later deficit.

## Days off at your pace

- An **ordinary day** has contract hours and no absence in either half.
- Your **usual extra** is the average gain, as credited, of the latest 20 ordinary days before
  today that have a stop, rounded down. It's 0h if that's negative, or with fewer than five such days.
  In Settings you can type your own, from 0h to 4h. Blank means the measured one.
- Your **notice** is 0 to 21 calendar days, and 1 until you set it. Nothing is offered before today
  plus your notice, though you can mark any day by hand.
- The warning, the offers and the plan use a forecast **at your pace.** Each ordinary day with no stop
  gains your usual extra, from today until the forecast's first month ends. While today has a start
  and no stop, it's credited what stopping now would earn, if that's more. Neither takes a day past its
  maximum. All else on the page uses the plain forecast, which supposes contract hours. The warning says
  "at your pace" when it differs from what that month's statement forfeits.
- An **offer** saves the fall in the warned month's loss, at your pace. Whether it would overdraw you
  is judged by the plain forecast. The afternoon is offered if the whole day would overdraw you, or
  would save no more. With no offer, the advice says why.
- The **plan** takes the first offer, then the first that there would be with that booked, and so on,
  until that month loses nothing or no offer is left. One button books it, and one Undo takes it back.
  If it's no longer the plan that your log gives, nothing is booked, and the page says so.
- **No button books time off that you weren't shown.** A press is judged by what its button showed as it
  began. If you press straight from one of today's fields, that time is saved first, which may put the plan
  out of date. An offer's button books only the day or afternoon that it showed. If a button moves and your
  press misses it, nothing is booked.

## The rules that it keeps

These are proved for every input, about the functions in site/src/rules and site/src/forms that the
page calls. "Only tested", below, says where the proofs stop.

The balance:

- **Each month's opening balance plus time credited, less time owed and forfeited, equals its closing
  balance to the minute,** and the next month opens with that. The first month opens with the balance
  that you gave, and no month is skipped or repeated from there to a year ahead. Time credited and
  owed are the sums of the month's days, each counted once.
- **Only the missing part of a required break is deducted,** by the rules of that day's contract,
  and never more than was worked. A phased deduction is exactly the least work that would have had
  to be a break to keep every rule, and with it, working longer never earns less.
- **A day of paid leave leaves the balance unchanged,** as does a public holiday or a sick day. A
  flex day off costs exactly that day's hours. A half day covers its half, and a day with no leave
  is paid none.
- **No day is credited more than its contract's daily maximum,** in a statement or at your pace. The one
  exception is a day whose paid absence alone is over the maximum, which is credited just that absence.
- A missing break is deducted first, and then only what's over the maximum is cut. **With no maximum,
  nothing is cut** from a day, your pace, an offer or a time to stop.
- No more than the limit is carried over. Nothing is forfeited that could have been kept, and a
  deficit is never written off.
- The minutes worked are just those that your times put at work, and the rest between the start and
  the stop are breaks.
- The balance so far counts every past day of the log, and no future one. Today counts once its stop
  has come, or if it's wholly off, so **today's work is never in the balance before its stop.**
- A past day is marked as needing times if it has no stop, and either work was due or you had started.

Changing the log:

- Adding or removing a contract change leaves every earlier day's terms and figures as they were. So
  does moving one, for the days before both its dates. No contract form touches your times, or
  gives a change a new date before the log's first day.
- **A new contract change saves the terms that its form marks as edited, and alters no other** of the contract
  in force on its date. It leaves every other change as it was. Marking them as you type is only tested.
- Saving a day changes no other, except that a repeat fills each half that's still work, on the later
  days in its range that have contract hours and no times. **On its later days, a repeat never replaces
  times, a note or another absence, and leaves no work due on a day without times.**
- Stamping a time or booking an offer changes only that day. An offer is booked if its workday is still
  free, respects your notice and wouldn't overdraw you. Otherwise it's refused.
- **Booking a plan or an offer never puts you in deficit, or deeper in one,** on any day of the plain
  forecast, whatever your usual extra.
- **A plan books all of its days or none, and they're free workdays that respect your notice.** It's
  booked if it's still the plan that your log gives, and refused otherwise. The warned month's loss, at
  your pace, then falls by **exactly what the plan said it would save.**
- **Neither your extra nor your notice changes a statement,** or the balance that's read from it, and
  saving them changes nothing else in the log.
- **A stamp never changes which earlier minutes were work,** whatever is typed ahead. A day's first
  stamp starts it at that minute. Once you've started, every stamp takes effect and leaves no later time.
- Yesterday's shift can be stopped just when "Working past midnight" says. That gives it a stop and changes no
  other day. It keeps every minute that your times had at work until now, and adds none.
- A form won't replace a day, a contract or the starting point that has changed since the form showed it.
- A day's or a contract's form that's refused changes nothing. It's refused only for such a change, a
  field that can't be read, or a date that's missing, taken or out of range.
- "Erase everything" does nothing until you confirm it. Nor does the step that replaces your log with
  a backup, but it's only tested that a restore takes that step whenever you have a log.

The advice:

- The time to go home is the first minute, from now until midnight, at which leaving earns the work
  that today asks for, even with a break typed ahead. There's none if the maximum wouldn't credit that
  work. If you follow it with the buttons, keeping to your typed breaks and coming straight back from one
  with no end, the day comes to what it supposed.
- The time that today's panel calls over the maximum is just what the maximum cuts from your work so far.
- The warning against staying on names the first minute that would leave you short again.
- Averaging your measured extra, and adding an extra to one day, follow "Days off at your pace" above.
  **It's only tested that the forecast adds your extra to the right days.** Every loss and saving in
  these rules is proved of that forecast, and so relies on those tests.
- You're warned of the first loss at your pace in the first three months of the forecast, if there is
  one. That's never later than a loss that those months' statements show.
- An offer is on a free workday, between the end of your notice and the loss. It costs and saves what it
  says. It's for the afternoon when the whole day would overdraw you or save no more, and only then.
- Of those workdays, every Friday that saves something and wouldn't overdraw you is offered. If no Friday
  will do, every other day that will is offered. Those that save most come first, and of those the latest.
- If one of those workdays is left and nothing is offered, taking it off would overdraw you.
- The plan's days are in date order, and it never stops while its month loses something and an offer
  is left. Other days off may sometimes save more than the plan does.

### Checked on every call

The code tests these answers before it gives them, and it's proved that none skips its test.

- A time to stop "to bring your balance to zero" does so to the minute. One "to forfeit nothing this
  month" shortens today by exactly what this month would forfeit with no planned stop. Both go by what's
  credited under the maximum.

The types also require that a day's times are in order, and that a day that's wholly off has none.
That's checked as the page runs, and whenever a saved log or a backup is read.

### Only tested

The proofs are about calls that return, and stop where values come in and go out. They rest on Stet's
calendar, and the two about confirming on its experimental model of a page. So these are only tested:

- Reading what you type, which includes refusing `7.30`, and a maximum that's out of range.
- Reading the device's clock, and picking a weekday's hours from a contract.
- For your pace, telling which days are ordinary and which have a stop, choosing between a typed extra
  and the measured one, and adding it to the forecast until its first month ends.
- That it's the first offer that the plan takes at each step, and adding up what the plan uses.
- That the page gives the rules the right log, month and time, and all that it draws. Page tests read
  the figures, the timeline and the chart back, and whether the warning says "at your pace". The page
  shows only the best five offers.
- That a new change's form shows the terms of its date, and names their last day.
- That a button books what it showed as the press began, and that no time moves while you type today's.
- Storage, several tabs, undo, backups and the timesheet. That includes what each form was opened on,
  that erasing leaves no copy behind, that your typing in Settings and in today's fields is kept, and that
  you're told when it isn't saved.
- That the times to reach zero or to forfeit nothing are given when there are such times, and working
  out what the month would forfeit with no planned stop.
- That the parts add up end to end. On generated logs, the statements are compared with a plain walk
  through the calendar, and worked out again after going home or taking a day off as advised.
  The warning, the offers and the plan are compared with a slow version that books each day to try it.

## Where the brief was silent

These are the page's rules. Your employer may see them differently.

- **A break rule applies as soon as you've worked more than its hours,** before any deduction. So with
  no break, 9h 10m loses 45m, and 6h 10m earns 5h 40m, which is less than stopping at 6h. The page
  warns when staying on would leave today short. If you choose, a contract phases the deduction in
  instead, so that working longer never earns less. Breaks of any length add up.
- **A break counts only if you come back from it.** Going home from one ends the day where it began,
  and the time to go home allows for that.
- **Today's stop is a plan until its minute comes.** The balance so far and the timesheet leave today
  out. Today's panel advises as it would with no stop, and adds the plan and what it would come to. The
  forecast, the warning of a loss and the offers use the plan. From that minute the day is done, by
  itself. A day that stops at `25:30` is a past day from midnight, and so counts from then.
- Breaks that you type ahead are taken as your plan, but don't keep you once the hours are done.
- The times to reach zero or to forfeit nothing appear only if they're exact.
- While you're at work, the time that's "done" is after any missing break, but before the maximum.
- **The buttons always work,** and are those for what your times say that you're doing this minute.
  Pressing one drops all of today's times that are later than now, and then stamps. The page says which
  it dropped, and one Undo puts everything back.
- **A past workday with no times is owed in full,** and one that was never stopped counts up to its
  last time. The page points these out until they're filled in.
- The plain forecast runs a year ahead. It supposes that you work your contract hours, apart from what
  you've entered.
- A month has the limit of its last day, so a lower limit from 1 April first applies on 30 April.
  There's no limit on a deficit.
- A contract change can't be added before the log's first day, or moved there, and the refusal names
  that day. One that's already saved with such a date still applies, and can be removed or have its
  terms corrected. Other changes in the past need no confirming. "Add a change" suggests the first of
  next month, or the log's first day if that's later.
- A loss is pointed out up to two months after this one, or after the first if the log hasn't begun.
  The Friday that saves most is offered first, and of those the latest. If no Friday will do, another
  workday is offered.
- Days before the log's first day don't count toward your usual extra. A measured one may be over 4h.
- A plan is out of date if its month, its days or any of its figures would now differ. A single
  offer is booked as long as its day is still free, respects your notice and wouldn't overdraw you.
  What the button showed as your press began is judged by the saved log and the clock as it ends.
- Half a day is half of that day's hours, and the morning gets an odd minute. A day that's wholly off
  takes no times. Public holidays are marked by hand, and leave isn't counted against an allowance.
- Half a sick day covers its half, whatever you work. So on an 8h day, six hours of work and a sick
  afternoon gain 2h.
- A repeated absence gives a morning the run's morning, and an afternoon its afternoon. Halves that are
  already marked stay. The editor's count includes the days of which it fills only half.
- A bare time such as `5` or `5:30` is in the afternoon if it would otherwise come before the start.
  One in full, such as `05:30` or `10:45`, is taken as it stands. To stop at 01:30 the next morning,
  type `25:30`. A start of `7.30` is 07:30.
- A length such as `7.5`, `7.75` or `8.00` is decimal hours, `3 20` is `3:20`, and a balance of `320` is
  hours. **Every field refuses a length such as `7.30`,** with no unit and exactly two digits, 01 to 59,
  after its point or comma. The message shows both ways to say it, here `7:30` and `7.30h`.
- **While you type today's times, none moves to another field.** Breaks may be in any rows, in any order.
  They're put in order after a reload, or when a button, Undo or another tab changes the times.
- Today's times that can't be saved yet are kept until midnight, unless its saved times change. The page
  says when it drops them, and the browser asks before you leave them. Other forms keep nothing until you
  press their button.
- If another tab has changed a day, a contract, the starting point, or your extra or notice since you
  opened its form, your save is refused, and the page says so. It also says so if you save just after
  another tab has erased the log, or started one.
- **In Settings, what you type stays until you press save,** or leave the screen. If the saved starting
  point, or extra and notice, changed meanwhile, by another tab, Undo or a restore, that save is refused.
  The form then shows the saved values. A form that you haven't typed in just follows them.

## Limits

These are settled, and the page is meant to behave this way.

Times:

- Yesterday's shift can be stopped by its button only before 06:00, and while today has no times. After that,
  choose the day in the calendar and type its stop, such as `30:15`.
- A start of `1` is 01:00, even after a morning off, and nothing warns you. Type `13` or `1pm`.
- A time takes no comma, so `8,30` is refused. So is `2530`, since a time past midnight needs its colon.
- Two days' times may overlap, and the minutes that they share are credited twice, with no warning. A stop
  that's typed as `27:30` is in the balance from midnight.
- Clock changes are ignored, so a shift across one is an hour out.
- A bare number in a minimum break is minutes, so `1` is one minute. In a contract's other fields, it's hours.

Absences:

- A run of days off is corrected or cleared a day at a time. Repeating another absence over it changes only
  its first day, and doesn't say that the others were passed over.
- Leave doesn't follow a change of workdays. A day that becomes a workday within a run of leave is owed in
  full, and is pointed out only once it's past.
- Work on a public holiday can't be credited on top of the holiday. Marking a whole day as any absence hides
  its times, and saving erases them without a word.

Advice:

- The plan takes the best offer at each step, and doesn't look for the days that would save most together.
- Only the first loss is pointed out. A small one that can't be helped hides a larger one in a later month,
  until its own month is over.
- A deficit on any day of the forecast, even months away, can block an offer. The advice then says only that
  your balance can't pay, and doesn't name the day.

Getting a log back:

- Only Undo brings back a log that a restore replaced. It keeps 50 changes, and each time that you type for
  today is one.
- A backup replaces a log that can't be read without asking. Its copy stays in the browser, but is no longer
  offered for download.

## The code

In site/src, rules/ has the arithmetic and its claims, forms/ turns typed text into values, and
views/ draws them. The advice on days off is built up in rules/ by pace, forecast, time_off, day_off
and plan, in that order. state.stet holds the log, and saved/ at the top records its layout.
proofs/ keeps the proofs that took a long search.

The page uses Stet's look, tabs, dialogs, toasts, tooltips, shortcuts, uploads, icons, undo and data
table. The calendar isn't a data table, since it's a grid of buttons with nothing to sort. The chart
and the timeline are drawn by hand, since this copy of Stet has no part for them.
