// The frame around a logbook's screens.
import widgets/tabs
import ../rules/ledger
import ../rules/logbook { Logbook }
import ../state
import ../wall_clock
import ./contracts { ContractsPanel }
import ./overview { Overview }
import ./parts { Brand }

table Screen | label: Str {
  overview   | "Overview"
  settings   | "Settings"
}

pub view Workspace(log: Logbook) {
  var screen = Screen.overview
  live today = wall_clock.today
  live statements = ledger.statements(log, @today)

  <div class="workspace">
    <header>
      <h1><Brand/></h1>
      <nav>
        <tabs.Tabs
          id="screens"
          aria-label="Screens"
          items={Screen.all}
          selected={@screen}
          on.select={@screen = value}
        >
          view label(each) { {each.label} }
        </tabs.Tabs>
      </nav>
    </header>
    if state.is_example {
      <div class="example-notice row">
        <p>
          "This is an example of someone who has just moved to part time. Nothing here is saved."
        </p>
        <button class="end" on.click={state.close_example()}>"Leave the example"</button>
      </div>
    }
    <main>
      <tabs.Panel id="screens" class="screen">
        match @screen {
          :overview => <Overview log={log} statements={@statements} today={@today}/>
          :settings => <ContractsPanel log={log} today={@today}/>
        }
      </tabs.Panel>
    </main>
  </div>
}
