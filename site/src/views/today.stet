// Today's panel, which says when she can go home.
import time { Date }
import ../dates
import ../rules/day { Day }
import ../rules/late_shift
import ../rules/ledger { Statement }
import ../rules/logbook { Logbook }
import ../rules/minutes { Time, clock, length }
import ../rules/outlook { Outlook }
import ../rules/shift { Shift }
import ../wall_clock
import ./parts { Signed }
import ./punch_buttons { PunchButtons }
import ./punch_card { PunchCard }
import ./stop_yesterday { StopYesterdayButton }
import ./timeline { Timeline }
import ./words

// `statement` is this month's.
pub view TodayPanel(log: Logbook, statement: Statement, today: Date) {
  live entry = log.entry_on(today)
  live day = Day.of(log, today, today, wall_clock.now)
  live outlook = Outlook.of(log, statement, today, wall_clock.now)
  live takes_times = log.takes_times(today)

  <section class="panel" id="today">
    <header class="row">
      <h2 class="eyebrow">"Today, {dates.with_weekday(today)}"</h2>
      <div class="row end" tabindex="-1">
        if late_shift.can_stop(log, today, wall_clock.now) { <StopYesterdayButton/> }
        if @takes_times { <PunchButtons saved={@entry.shift}/> }
      </div>
    </header>
    <div class="verdict">
      if today < log.start {
        <p class="headline">"Your log begins on {dates.with_year(log.start)}"</p>
      } else if not @entry.has_work() {
        <p class="headline">"{words.absence(@entry)} today"</p>
        <p>{words.arithmetic(@day)}</p>
      } else if @day.status == :settled {
        <p class="headline">"Done for today: " <Signed amount={@day.change()}/></p>
        <p>{words.arithmetic(@day)}</p>
      } else if @entry.shift is none {
        <BeforeWork outlook={@outlook}/>
      } else {
        <AtWork outlook={@outlook} now={wall_clock.now}/>
        if @entry.shift?.planned_stop(wall_clock.now) is some(stop) {
          <p class="plan">
            "You plan to stop at {clock(stop)}, when today would come to "
            <Signed amount={@day.change()}/>
            if @day.cut > 0 { ", with {length(@day.cut)} over the maximum" }
            "."
          </p>
        }
      }
    </div>
    if @takes_times {
      shift =
        @entry.shift?.without_planned_stop(wall_clock.now) else Shift.started_at(wall_clock.now)
      <Timeline shift={shift} now={wall_clock.now} home={@outlook.home}/>
      <PunchCard key={today}/>
    } else {
      <div class="sunrise" aria-hidden="true"></div>
    }
  </section>
}

view BeforeWork(outlook: Outlook) {
  if outlook.due == 0 {
    <p class="headline">"No hours are owed today"</p>
    <p>"Any work that you do adds to your balance."</p>
  } else {
    <p class="headline">
      if outlook.home is some(home) {
        "Start now, go home at " <b>{clock(home)}</b>
      } else {
        "No times yet today"
      }
    </p>
    <p>"Today asks for {length(outlook.due)}. If you’ve already started, type the time below."</p>
  }
}

view AtWork(outlook: Outlook, now: Time) {
  <p class="headline">
    match outlook.home {
      some(home) if home == now => { "You can go home " <b>"now"</b> }
      some(home) => { "You can go home at " <b>{clock(home)}</b> }
      none if outlook.is_due_over_maximum => "Today’s hours exceed your maximum"
      none => "Today’s hours won’t fit before midnight"
    }
  </p>
  <p>
    "{length(outlook.so_far.credited())} of {length(outlook.due)} is done."
    if outlook.break_due > 0 {
      " This allows for {length(outlook.break_due)} of required break that you haven’t taken."
    }
    if outlook.over_maximum > 0 {
      <span class="warning">
        " {length(outlook.over_maximum)} is over the daily maximum, and isn’t credited."
      </span>
    }
    if outlook.short_again is some(late) {
      <span class="warning">" Stop before {clock(late)}, when a missing break is deducted."</span>
    }
  </p>
  if outlook.home is some(home) and home > now { <title>"Home at {clock(home)}"</title> }
  <ul class="alternatives">
    if outlook.balanced is some(stop) {
      <li>"Stop at " <b>{clock(stop)}</b> " to bring your balance to zero"</li>
    }
    if outlook.nothing_lost is some(stop) {
      <li>
        "Stop at " <b>{clock(stop)}</b>
        " to forfeit nothing this month, if you work contract hours afterwards"
      </li>
    }
  </ul>
}
