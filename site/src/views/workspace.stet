// The frame around a logbook's screens.
import icons { Icon }
import widgets/shortcuts { Command }
import widgets/tabs
import ../rules/ledger
import ../rules/logbook { Logbook }
import ../state
import ../wall_clock
import ./history { History }
import ./overview { Overview }
import ./parts { Brand }
import ./settings { Settings }

table Screen | label: Str {
  overview   | "Overview"
  history    | "History"
  settings   | "Settings"
}

type Step = undo | redo

const commands = [
  Command { id: Step.undo, label: "Undo", keys: "mod+z" },
  Command { id: Step.redo, label: "Redo", keys: "mod+shift+z" },
]

fn run(step: Step) {
  match step {
    :undo => state.undo_change()
    :redo => state.redo_change()
  }
}

pub view Workspace(log: Logbook) {
  var listener = shortcuts.Listener()
  var screen = Screen.overview
  live today = wall_clock.today
  live statements = ledger.statements(log, @today, wall_clock.now)

  <div
    class="workspace"
    on.keydown={if @listener.press(event, commands) is some(step) { run(step) }}
  >
    <header>
      <h1><Brand/></h1>
      <nav>
        <tabs.Tabs
          id="screens"
          aria-label="Screens"
          items={Screen.all}
          selected={@screen}
          on.select={@screen = value}
        >
          view label(each) { {each.label} }
        </tabs.Tabs>
      </nav>
      <UndoButtons/>
    </header>
    if state.is_example {
      <ExampleNotice/>
    }
    <main>
      <tabs.Panel id="screens" class="screen">
        match @screen {
          :overview => <Overview log={log} statements={@statements} today={@today}/>
          :history => <History statements={@statements} today={@today}/>
          :settings => <Settings log={log} today={@today}/>
        }
      </tabs.Panel>
    </main>
  </div>
}

view UndoButtons() {
  <div class="row end">
    <button
      class="ghost icon"
      aria-label="Undo"
      data-tip="Undo"
      disabled={not state.can_undo}
      on.click={run(:undo)}
    >
      <Icon name={icons.undo_2}/>
    </button>
    <button
      class="ghost icon"
      aria-label="Redo"
      data-tip="Redo"
      disabled={not state.can_redo}
      on.click={run(:redo)}
    >
      <Icon name={icons.redo_2}/>
    </button>
  </div>
}

view ExampleNotice() {
  <div class="example-notice row">
    <p>"This is an example of someone who has just moved to part time. Nothing here is saved."</p>
    <button class="end" on.click={state.close_example()}>"Leave the example"</button>
  </div>
}
