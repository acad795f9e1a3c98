// The screen for her contracts and for the log as a whole.
import time { Date }
import widgets/toasts
import ../forms/draft { SettingsDraft }
import ../forms/pace_form { PaceDraft }
import ../forms/start_form { StartDraft }
import ../rules/logbook { Logbook }
import ../rules/minutes
import ../rules/pace
import ./backup { BackupPanel }
import ./contracts { ContractsPanel }
import ./parts { ProblemNote }
import ./saving
import ./start_fields { StartFields }

pub view Settings(log: Logbook, today: Date) {
  <div class="with-sidebar">
    <ContractsPanel log={log} today={today}/>
    <div class="side-panels">
      <PacePanel log={log} today={today}/>
      <StartPanel log={log}/>
      <BackupPanel log={log} today={today}/>
    </div>
  </div>
}

view PacePanel(log: Logbook, today: Date) {
  var draft = PaceDraft.of(log.preferences)

  <SettingsForm
    draft={edit @draft}
    in_log={PaceDraft.of(log.preferences)}
    button="Save extra and notice"
    success="Your extra and notice are saved."
  >
    <h2>"Planning days off"</h2>
    <div class="setting">
      <label>
        "Usual extra a day"
        <input placeholder="As measured" aria-describedby="measured" value={edit @draft.extra}/>
      </label>
      <span id="measured">"Measured: {minutes.length(pace.measured_extra(log, today))}"</span>
    </div>
    <small class="muted">
      "Leave it empty to use the average of your last {pace.most_days_measured} ordinary days, "
      "once there are {pace.fewest_days_measured}."
    </small>
    <div class="setting">
      <label>
        "Notice"
        <input inputmode="numeric" aria-describedby="notice-unit" value={edit @draft.notice}/>
      </label>
      <span id="notice-unit">"calendar days"</span>
    </div>
  </SettingsForm>
}

view StartPanel(log: Logbook) {
  var draft = StartDraft.of(log)

  <SettingsForm
    draft={edit @draft}
    in_log={StartDraft.of(log)}
    button="Save starting point"
    success="The starting point is saved."
  >
    <h2>"Starting point"</h2>
    <StartFields draft={edit @draft}/>
  </SettingsForm>
}

// The form shows what's `in_log` until she types in it, and then keeps her typing until she saves.
view SettingsForm<D: SettingsDraft + Equal>(
  edit draft: D,
  in_log: D,
  button: Str,
  success: Str,
  children: view(),
) {
  var is_typed_in = false
  var problem: Text? = none

  task follow_the_log {
    run while not @is_typed_in
    restart on in_log

    @draft = in_log
  }

  fn save() {
    @draft.check_fields() catch e {
      @problem = e.message
      return
    }

    // Saved or refused, the form goes back to showing the log.
    @is_typed_in = false
    match saving.save(@draft) {
      :saved => toasts.show(success, kind: :success)
      :refused(why) => toasts.show(why, kind: :error)
      :erased => {}
    }
  }

  <form class="panel" on.submit={save()} on.input={(@is_typed_in, @problem) = (true, none)}>
    children()
    <ProblemNote message={@problem}/>
    <div class="row"><button>{button}</button></div>
  </form>
}
