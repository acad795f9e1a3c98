// The main screen: today, the balance and the calendar.
import time { Date }
import ../dates
import ../rules/ledger { Statement }
import ../rules/logbook { Logbook }
import ./advice { AdvicePanel }
import ./balance { BalancePanel }
import ./calendar { CalendarPanel }
import ./day_editor { DayEditor }
import ./today { TodayPanel }

pub view Overview(log: Logbook, statements: [Statement], today: Date) {
  var editing: Date? = none
  live forecast = ledger.forecast(statements, today)

  <div class="with-sidebar">
    <GapNotice statements={statements} on.open={@editing = value}/>
    <TodayPanel log={log} statement={@forecast[0]} today={today}/>
    <div class="side-panels">
      <BalancePanel statement={@forecast[0]}/>
      <AdvicePanel log={log} today={today}/>
    </div>
    <CalendarPanel log={log} statements={statements} today={today} on.open={@editing = value}/>
  </div>
  if @editing is some(date) {
    <DayEditor key={date} log={log} date={date} on.close={@editing = none}/>
  }
}

// A forgotten day pulls the balance down, so it's pointed out whichever month it's in.
view GapNotice(statements: [Statement], on.open: Date) {
  live gaps = statements.flat_map(each => each.days.filter(day => day.status.needs_times))

  if @gaps.first() is some(earliest) {
    <div class="gaps row">
      <p>
        "{@gaps.size.with_noun("past day is", "past days are")} missing times, so your balance may be too low."
      </p>
      <button class="end" on.click={on.open(earliest.date)}>
        "Fill in {dates.with_weekday(earliest.date)}"
      </button>
    </div>
  }
}
