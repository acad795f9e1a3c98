// Today's panel.
import time { Date }
import ../dates
import ../rules/logbook { Logbook }
import ./punch_card { PunchButtons, PunchCard }

pub view TodayPanel(log: Logbook, today: Date) {
  live entry = log.entry_on(today)
  live takes_times = today >= log.start and @entry.has_work()

  <section class="panel" id="today">
    <header class="row">
      <h2 class="eyebrow">"Today, {dates.with_weekday(today)}"</h2>
      <div class="row end" tabindex="-1">
        if @takes_times { <PunchButtons saved={@entry.shift}/> }
      </div>
    </header>
    if @takes_times {
      <PunchCard key={today} date={today} saved={@entry.shift}/>
    }
  </section>
}
