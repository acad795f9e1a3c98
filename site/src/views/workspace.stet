// The frame around a logbook's screens.
import ../rules/ledger
import ../rules/logbook { Logbook }
import ../wall_clock
import ./balance { BalancePanel }
import ./calendar { CalendarPanel }
import ./parts { Brand }
import ./today { TodayPanel }

pub view Workspace(log: Logbook) {
  live statements = ledger.statements(log, wall_clock.today)
  live forecast = @statements.filter(each => each.month >= wall_clock.today.year_month())

  <div class="workspace">
    <header><h1><Brand/></h1></header>
    <main class="overview">
      <TodayPanel log={log} statement={@forecast[0]} today={wall_clock.today}/>
      <BalancePanel statement={@forecast[0]}/>
      <CalendarPanel log={log} statements={@statements} today={wall_clock.today}/>
    </main>
  </div>
}
