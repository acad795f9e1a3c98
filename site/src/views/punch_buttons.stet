// The buttons that stamp today's times.
import icons { Icon }
import widgets/toasts
import ../rules/minutes { Time }
import ../rules/shift { Phase, Shift }
import ../state { Erased }
import ../wall_clock
import ./words

table punch_label(current: Phase?, next: Phase) -> Str? {
  none            | :working  => "Start now"
  some(:working)  | :on_break => "Take a break"
  some(:working)  | :over     => "Stop now"
  some(:on_break) | :working  => "Back to work"
  some(:on_break) | :over     => "Call it a day"
  some(:over)     | :working  => "Start again"
  _               | _         => none
}

pub view PunchButtons(saved: Shift?) {
  live current = saved?.as_of(wall_clock.now)?.phase()

  for next in Phase.all {
    label = punch_label(@current, next) else continue
    <button class.primary={next == :working and @current != :over} on.click={punch(next)}>
      match next {
        :working => <Icon name={icons.play}/>
        :on_break => <Icon name={icons.coffee}/>
        :over => <Icon name={icons.house}/>
      }
      {label}
    </button>
  }
}

fn punch(next: Phase) {
  wall_clock.refresh()
  (today, now) = (wall_clock.today, wall_clock.now)

  // If the log has been erased, the first screen takes the place of today's.
  dropped = state.change(log => log.punch(today, next, now)) catch Erased(_) { return }
  report_dropped(dropped)
}

pub fn report_dropped(dropped: [Time]) {
  if dropped.is_empty() { return }
  toasts.show(
    "Dropped {words.list_of_times(dropped)}, which you had typed ahead. Undo puts everything back.",
    duration: 15s,
  )
}
