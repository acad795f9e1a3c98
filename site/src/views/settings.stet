// The screen for her contracts and for the log as a whole.
import time { Date }
import widgets/toasts
import ../forms/start_form { StartDraft }
import ../rules/logbook { Logbook }
import ../rules/minutes
import ../state
import ./backup { BackupPanel }
import ./contract_fields { StartFields }
import ./contracts { ContractsPanel }
import ./parts { ProblemNote }

pub view Settings(log: Logbook, today: Date) {
  <div class="with-sidebar">
    <ContractsPanel log={log} today={today}/>
    <div class="side-panels">
      <StartPanel key="{log.start} {log.opening}" log={log}/>
      <BackupPanel log={log} today={today}/>
    </div>
  </div>
}

view StartPanel(log: Logbook) {
  var draft = StartDraft { start: log.start, opening: minutes.signed(log.opening) }
  var problem: Text? = none

  fn save() {
    (start, opening) = @draft.to_start() catch e {
      @problem = e.message
      return
    }

    shown = (log.start, log.opening)
    state.change(book => start_form.move_start(edit book, shown, start, opening)) catch e {
      // This panel starts over with the other tab's figures, so it can't show the problem itself.
      toasts.show(e.message, kind: :error)
      return
    }

    toasts.show("The starting point is saved.", kind: :success)
  }

  <form class="panel" on.submit={save()} on.input={@problem = none}>
    <h2>"Starting point"</h2>
    <StartFields draft={edit @draft}/>
    <ProblemNote message={@problem}/>
    <div class="row"><button>"Save starting point"</button></div>
  </form>
}
