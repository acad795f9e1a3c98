# Flexible Hours Balance

A personal work log that keeps your balance of hours over or under contract. It says when you can go
home today, and which Friday to take off before hours are lost. It has no server, and your log stays
in your browser. It's written in Stet, whose pages are experimental. It has been tried in no real
browser but Chromium.

    stet run --watch    # serves the page on this machine, and needs Node 22.15 or later
    stet prove          # proves the claims
    stet test           # runs the tests, a few of which need Chromium
    stet release        # writes the site to site/dist

## Using it

Set your hours, minimum breaks and carryover limit on the first screen, or try the example there.

- **Overview** has today. Stamp your times with the buttons, or type them as `830`, `8:30` or `5pm`.
  Choose a day in the calendar to correct it, or to mark leave, a public holiday, sickness or flex
  time off, for a whole day, a half day or a run of days.
- **History** has a chart of the balance, and a statement for each month.
- **Settings** has dated contract changes, such as a move to part time, and backups and a timesheet.

Undo and Redo are at the top right. They last until a reload, or until another tab saves.

## The rules that it keeps

These are proved for every input, about the code in site/src/rules.

- **Each month's opening balance plus time credited, less time owed and forfeited, equals its closing
  balance to the minute,** and the next month opens with that. Time credited and owed are the sums
  of the month's days, each counted once.
- **Only the missing part of a required break is deducted,** by the rules of that day's contract,
  and never more than was worked.
- **A day of paid leave leaves the balance unchanged,** as does a public holiday or a sick day. A
  flex day off costs exactly that day's hours.
- No more than the limit is carried over. Nothing is forfeited that could have been kept, and a
  deficit is never written off.
- Adding a contract change leaves every earlier day under the contract that it had.
- Every minute between a start and a stop is either work or a break. Which of the two is only tested.
- The time to go home is the first minute still to come at which a given amount is credited. Working
  out that amount for today is only tested.
- A day off is offered only after it has been booked in a copy of the log, where it saved what it
  says and made no day of the forecast negative, or more so. That is checked on every offer, and it's
  proved that none skips the check. That a good Friday is found, and which comes first, is only tested.

It's also proved that "Erase everything" does nothing until you confirm it.

Everything else is only tested: the balance so far, reading what you type, saving, undo, backups, the
timesheet and all that the page draws. The statements are compared with a plain walk through the
calendar, and page tests read the figures, the timeline and the chart back.

## Where the brief was silent

Your employer may see these differently.

- **A break rule applies as soon as you've worked more than its hours.** So 6h 10m with no break earns
  5h 40m, which is less than stopping at 6h. The page warns when staying on would leave today short.
  A contract can instead phase the deduction in, so that working longer never earns less (tested).
  Breaks of any length add up.
- **A past workday with no times is owed in full,** and one that was never stopped counts up to its
  last time. The page points these out until they're filled in.
- The forecast runs a year ahead. It supposes that you work your contract hours, apart from what
  you've entered. Today joins the balance once it has a stop, or is wholly off.
- A month's limit is that of the contract in force on its last day. There's no limit on a deficit.
- A loss is pointed out up to two months after this one. The Friday that saves most is offered first,
  and of those the latest. If a whole day would overdraw you, its afternoon is offered, and if no
  Friday will do, another workday.
- Half a day is half of that day's hours, and the morning gets an odd minute. A day that's wholly off
  takes no times. Public holidays are marked by hand, and leave isn't counted against an allowance.
- A repeated absence passes over days with no contract hours, and days with times or another absence.
- Times are read off the wall clock, so a clock change during a shift isn't allowed for. To stop at
  01:30 the next morning, type `25:30`. A length such as `7.5` is decimal hours.
- If two tabs edit the same day, the later save wins.

## The code

In site/src, rules/ has the arithmetic and its claims, forms/ turns typed text into values, and
views/ draws them. state.stet holds the log, and saved/ at the top records its layout.

The page uses Stet's look, tabs, dialogs, toasts, tooltips, shortcuts, uploads, icons, undo and data
table. The calendar isn't a data table, since it's a grid of buttons with nothing to sort. The chart
and the timeline are drawn by hand, since this copy of Stet has no part for them.
