// Today's times, which she can type or stamp with a button.
import icons { Icon }
import time { Date }
import ../forms/shift_form { ShiftDraft }
import ../rules/shift { Phase, Shift }
import ../state
import ../wall_clock
import ./shift_fields { ShiftFields }

// The times are saved whenever she leaves a field, as long as they make sense together.
pub view PunchCard(date: Date, saved: Shift?) {
  var draft = ShiftDraft.of(saved)
  var problem: Text? = none

  // A button, an undo or another tab may change the times too.
  task follow_saved_times {
    restart on saved

    @draft = ShiftDraft.of(saved)
    @problem = none
  }

  fn save() {
    typed = @draft.to_shift() catch e {
      @problem = e.message
      return
    }

    @problem = none
    save_shift(date, typed)
  }

  <div on.change={save()}><ShiftFields draft={edit @draft}/></div>
  if @problem is some(message) {
    <p class="alert warning" role="alert">"Not saved yet. {message}"</p>
  }
}

fn save_shift(date: Date, typed: Shift?) { state.change(log => log.set_shift(date, typed)) }

pub view PunchButtons(saved: Shift?) {
  // A stamp can't go before a time that she has typed ahead.
  live is_ahead = (saved?.last_stamp() else 0) > wall_clock.now

  match saved?.phase() {
    none => <button class="primary" on.click={punch(:working)}>
      <Icon name={icons.play}/>"Start now"
    </button>
    some(:working) => {
      <button disabled={@is_ahead} on.click={punch(:on_break)}>
        <Icon name={icons.coffee}/>"Take a break"
      </button>
      <button disabled={@is_ahead} on.click={punch(:over)}>
        <Icon name={icons.house}/>"Stop now"
      </button>
    }
    some(:on_break) => {
      <button class="primary" disabled={@is_ahead} on.click={punch(:working)}>
        <Icon name={icons.play}/>"Back to work"
      </button>
      <button disabled={@is_ahead} on.click={punch(:over)}>
        <Icon name={icons.house}/>"Call it a day"
      </button>
    }
    some(:over) => <button disabled={@is_ahead} on.click={punch(:working)}>
      <Icon name={icons.play}/>"Start again"
    </button>
  }
}

fn punch(next: Phase) {
  wall_clock.refresh()
  (today, now) = (wall_clock.today, wall_clock.now)
  state.change(log => log.punch(today, next, now))
}
