// The fields in which she types today's times.
import router
import widgets/toasts
import ../forms/today_form { TodayDraft }
import ../rules/entry { Entry }
import ../state
import ../wall_clock
import ./saving
import ./shift_fields { ShiftFields }

// What she has typed is kept outside the view, so that it outlasts a look at another screen.
var draft = TodayDraft {}
var problem: Text? = none

// It's none while there's no log, or today takes no times.
live entry: Entry? = if state.log is some(log) and log.takes_times(wall_clock.today) {
  log.entry_on(wall_clock.today)
} else {
  none
}

// Her own save, a button, an undo, another tab or midnight may change the times.
task follow_saved_times {
  restart on @entry?.shift, @entry is none, wall_clock.today, state.is_example

  followed = @draft.follow(@entry?.shift)
  @problem = none
  if followed == :typing_lost and state.log is not none {
    toasts.show(
      "The day has changed, so the times that you were typing weren’t saved.",
      kind: :error,
    )
  }
}

task guard_unsaved_times {
  run while not @draft.holds(@entry?.shift)

  await router.ask_before_leaving("Leave without saving today’s times?")
}

fn save() {
  shown = @entry else return
  typed = @draft.times.to_shift() catch e {
    @problem = e.message
    return
  }

  @problem = none
  if saving.save(@draft.as_day(wall_clock.today, shown)) is :refused(_) {
    toasts.show("Another tab has changed today. What you typed wasn’t saved.", kind: :error)
  }

  // They're saved, or she has just been told that they aren't, and needn't be told twice.
  @draft.accounted_for = typed
}

// The times are saved whenever she leaves a field, as long as they make sense together.
pub view PunchCard() {
  <div on.change={save()}>
    <ShiftFields draft={edit @draft.times}/>
    <p class="hint" class.unsaved={@problem is not none} role="status">
      if @problem is some(message) {
        "Not saved yet. {message}"
      } else {
        "Type 830, 8:30 or 5pm. It’s saved when you leave the field."
      }
    </p>
  </div>
}
