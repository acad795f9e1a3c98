// The frame around a logbook's screens.
import ../rules/ledger
import ../rules/logbook { Logbook }
import ../wall_clock
import ./overview { Overview }
import ./parts { Brand }

pub view Workspace(log: Logbook) {
  live statements = ledger.statements(log, wall_clock.today)

  <div class="workspace">
    <header><h1><Brand/></h1></header>
    <main><Overview log={log} statements={@statements} today={wall_clock.today}/></main>
  </div>
}
