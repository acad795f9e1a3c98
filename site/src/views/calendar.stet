// One month of days, under the sum that closes it.
import icons { Icon }
import time { Date }
import ../dates
import ../rules/day { Day }
import ../rules/entry { Entry }
import ../rules/ledger { Statement }
import ../rules/logbook { Logbook }
import ../rules/minutes { length }
import ./parts { Signed }
import ./words

pub view CalendarPanel(log: Logbook, statements: [Statement], today: Date, on.open: Date) {
  var months_from_now = 0
  live this_month = statements.count(each => each.month < today.year_month())

  // Moving the start of the log can take away the month that she was looking at.
  live shown = (@this_month + @months_from_now).clamp(0, statements.size - 1)
  live statement = statements[@shown]

  fn turn(months: Int) { @months_from_now = @shown + months - @this_month }

  <section class="panel" id="calendar">
    <header class="row">
      <h2 aria-live="polite">{dates.month_and_year(@statement.month)}</h2>
      <div class="row end">
        if @shown != @this_month {
          <button class="ghost" on.click={@months_from_now = 0}>"This month"</button>
        }
        <button class="icon" aria-label="Previous month" disabled={@shown == 0} on.click={turn(-1)}>
          <Icon name={icons.chevron_left}/>
        </button>
        <button
          class="icon"
          aria-label="Next month"
          disabled={@shown == statements.size - 1}
          on.click={turn(1)}
        >
          <Icon name={icons.chevron_right}/>
        </button>
      </div>
    </header>
    <MonthSum statement={@statement} is_forecast={@shown >= @this_month}/>
    <div class="month">
      for name in dates.weekday_names {
        <small aria-hidden="true">{dates.abbreviated(name)}</small>
      }
      for day in @statement.days {
        <DayTile
          day={day}
          entry={log.entry_on(day.date)}
          is_today={day.date == today}
          on.click={on.open(day.date)}
        />
      }
    </div>
    <small>"Choose a day to type its times, or to mark leave, a holiday or a half day."</small>
  </section>
}

view MonthSum(statement: Statement, is_forecast: Bool) {
  <dl class="sum">
    <div><dt>"Opening"</dt><dd><Signed amount={statement.opening}/></dd></div>
    <div><dt>"+ Credited"</dt><dd>{length(statement.credited)}</dd></div>
    <div><dt>"− Owed"</dt><dd>{length(statement.owed)}</dd></div>
    <div>
      <dt>"− Forfeited"</dt>
      <dd class.warning={statement.forfeited > 0}>{length(statement.forfeited)}</dd>
    </div>
    <div><dt>"= Closing"</dt><dd><Signed amount={statement.closing}/></dd></div>
  </dl>
  if is_forecast {
    expected = statement.days.sum(day => if day.expected > 0 { day.expected - day.cut } else { 0 })
    <small class="forecast-note">
      "This is a forecast. It credits {length(expected)} that’s due on days that aren’t over yet."
    </small>
  }
}

view DayTile(day: Day, entry: Entry, is_today: Bool, ...button) {
  <button
    class="day morning-{entry.morning.name} afternoon-{entry.afternoon.name}"
    class.free={day.owed == 0 and entry.is_blank()}
    class.needs-times={day.status.needs_times}
    aria-current={if is_today { "date" }}
    style.grid-column="{day.date.weekday()}"
    data-date="{day.date}"
    ...
  >
    <span class="sr-only">{dates.weekday(day.date)}</span>
    <b class="date">"{day.date.day}"</b>
    <span class="change">
      if day.change() != 0 or entry.has_stop() { <Signed amount={day.change()}/> }
    </span>
    if words.absence(entry) != "" { <span class="detail absence">{words.absence(entry)}</span> }
    if entry.shift is some(shift) { <span class="detail">{words.start_to_stop(shift)}</span> }
    if day.tally.deducted > 0 {
      <span class="detail">"{length(day.tally.deducted)} break deducted"</span>
    }
    if day.cut > 0 { <span class="detail">"{length(day.cut)} over maximum"</span> }
    if day.status.needs_times { <span class="detail">"Needs times"</span> }
    if day.status == :ahead and day.expected > 0 {
      <span class="detail">"{length(day.expected)} due"</span>
    }
    if entry.note != "" { <i class="detail">{entry.note}</i> }
  </button>
}
