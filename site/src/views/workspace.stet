// The frame around a logbook's screens.
import ../rules/ledger
import ../rules/logbook { Logbook }
import ../state
import ../wall_clock
import ./overview { Overview }
import ./parts { Brand }

pub view Workspace(log: Logbook) {
  live statements = ledger.statements(log, wall_clock.today)

  <div class="workspace">
    <header><h1><Brand/></h1></header>
    if state.is_example {
      <div class="example-notice row">
        <p>
          "This is an example of someone who has just moved to part time. Nothing here is saved."
        </p>
        <button class="end" on.click={state.close_example()}>"Leave the example"</button>
      </div>
    }
    <main><Overview log={log} statements={@statements} today={wall_clock.today}/></main>
  </div>
}
