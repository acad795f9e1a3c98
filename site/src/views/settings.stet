// The screen for her contracts and for the log as a whole.
import time { Date }
import widgets/toasts
import ../forms/pace_form { PaceDraft }
import ../forms/start_form { StartDraft }
import ../rules/logbook { Logbook }
import ../rules/minutes
import ../rules/pace
import ../state
import ./backup { BackupPanel }
import ./contract_fields { StartFields }
import ./contracts { ContractsPanel }
import ./parts { ProblemNote }

pub view Settings(log: Logbook, today: Date) {
  <div class="with-sidebar">
    <ContractsPanel log={log} today={today}/>
    <div class="side-panels">
      <PacePanel log={log} today={today}/>
      <StartPanel log={log}/>
      <BackupPanel log={log} today={today}/>
    </div>
  </div>
}

view PacePanel(log: Logbook, today: Date) {
  var draft = PaceDraft.of(log.preferences)
  var is_typed_in = false
  var problem: Text? = none

  task follow_the_log {
    run while not @is_typed_in
    restart on log.preferences

    @draft = PaceDraft.of(log.preferences)
  }

  fn save() {
    preferences = @draft.to_preferences() catch e {
      @problem = e.message
      return
    }

    // Saved or refused, the form goes back to showing the log.
    @is_typed_in = false
    opened = @draft.opened
    is_saved = state.save(
      book => pace_form.set_preferences(edit book, opened, preferences)
    ) catch e {
      toasts.show(e.message, kind: :error)
      return
    }

    if is_saved {
      toasts.show("Your extra and notice are saved.", kind: :success)
    }
  }

  <form class="panel" on.submit={save()} on.input={(@is_typed_in, @problem) = (true, none)}>
    <h2>"Planning days off"</h2>
    <div class="setting">
      <label>
        "Usual extra a day"
        <input placeholder="As measured" aria-describedby="measured" value={edit @draft.extra}/>
      </label>
      <span id="measured">"Measured: {minutes.length(pace.measured_extra(log, today))}"</span>
    </div>
    <small class="muted">
      "Leave it empty to use the average of your last {pace.most_days_measured} ordinary days, "
      "once there are {pace.fewest_days_measured}."
    </small>
    <div class="setting">
      <label>
        "Notice"
        <input inputmode="numeric" aria-describedby="notice-unit" value={edit @draft.notice}/>
      </label>
      <span id="notice-unit">"calendar days"</span>
    </div>
    <ProblemNote message={@problem}/>
    <div class="row"><button>"Save extra and notice"</button></div>
  </form>
}

view StartPanel(log: Logbook) {
  var opened = (log.start, log.opening)
  var draft = StartDraft.of(log)
  var is_typed_in = false
  var problem: Text? = none

  task follow_the_log {
    run while not @is_typed_in
    restart on log.start, log.opening

    @opened = (log.start, log.opening)
    @draft = StartDraft.of(log)
  }

  fn save() {
    (start, opening) = @draft.to_start() catch e {
      @problem = e.message
      return
    }

    // Saved or refused, the form goes back to showing the log.
    @is_typed_in = false
    shown = @opened
    is_saved = state.save(book => start_form.move_start(edit book, shown, start, opening)) catch e {
      toasts.show(e.message, kind: :error)
      return
    }

    if is_saved { toasts.show("The starting point is saved.", kind: :success) }
  }

  <form class="panel" on.submit={save()} on.input={(@is_typed_in, @problem) = (true, none)}>
    <h2>"Starting point"</h2>
    <StartFields draft={edit @draft}/>
    <ProblemNote message={@problem}/>
    <div class="row"><button>"Save starting point"</button></div>
  </form>
}
