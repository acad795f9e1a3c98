// The button that stops a shift that has run past midnight.
import icons { Icon }
import widgets/toasts
import ../rules/late_shift
import ../state
import ../wall_clock
import ./punch_buttons { report_dropped }

pub view StopYesterdayButton() {
  <button on.click={stop_yesterday()}>
    <Icon name={icons.house}/>"Stop yesterday's shift now"
  </button>
}

fn stop_yesterday() {
  wall_clock.refresh()
  (today, now) = (wall_clock.today, wall_clock.now)

  // There's nothing to stop either if another tab has erased the log.
  dropped = state.change(log => late_shift.stop(edit log, today, now)) catch _ {
    toasts.show(
      "Yesterday’s shift can no longer be stopped here. Nothing was changed.",
      kind: :error,
    )
    return
  }

  report_dropped(dropped)
}
