// Taking the log out of the browser, bringing it back, and erasing it.
import browser
import icons { Icon }
import json
import time { Date }
import uploads
import widgets/dialog
import widgets/toasts
import ../rules/ledger
import ../rules/logbook { Logbook }
import ../state
import ../timesheet
import ../wall_clock

pub view BackupPanel(log: Logbook, today: Date) {
  fn download_timesheet() {
    download(
      timesheet.to_csv(log, ledger.statements(log, today, wall_clock.now)),
      "timesheet-{today}.csv",
    )
  }

  <section class="panel">
    <h2>"Your data"</h2>
    <p class="muted">"Your log is kept only in this browser, so download a backup now and then."</p>
    <div class="row">
      <button on.click={download(json.encode(log), "flexible-hours-{today}.json")}>
        <Icon name={icons.download}/>"Backup"
      </button>
      <button on.click={download_timesheet()}>
        <Icon name={icons.download}/>"Timesheet (CSV)"
      </button>
      if not state.is_example {
        <RestoreButton/>
        <button class="ghost danger" on.click={ask_to_erase()}>"Erase everything"</button>
      }
    </div>
  </section>
}

pub view RestoreButton() {
  <uploads.FileButton
    accept=".json"
    multiple={false}
    on.files={for file in value { restore(file) }}
  >
    <Icon name={icons.upload}/>"Restore a backup"
  </uploads.FileButton>
}

pub view UnreadableNotice() {
  <div class="alert warning" role="alert">
    <p>
      "This browser has a log that can’t be read. Keep a copy before you start another. "
      <button class="link" on.click={download(state.saved_text(), "unreadable-log.json")}>
        "Download it"
      </button>
    </p>
  </div>
}

fn download(text: Str, name: Str) { Files.download(File([text], name)) }

action restore(file: File) {
  skip if running

  text = await Files.read_text(file)
  backup = json.try_decode<Logbook>(text else "") else {
    toasts.show("That file isn’t a backup from this page, so nothing was changed.", kind: :error)
    return
  }

  if state.start_log(backup) { return }
  if await dialog.confirm(
    "Replace your log with this backup?",
    accept: "Replace",
    is_destructive: true,
  ) {
    state.replace_log(backup)
  }
}

action ask_to_erase() {
  skip if running

  detail = "Your times and contracts will be removed from this browser. This can’t be undone."
  if await dialog.confirm(
    "Erase everything?",
    detail: detail,
    accept: "Erase",
    is_destructive: true,
  ) {
    state.erase()
  }
}
