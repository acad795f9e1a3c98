// The fields in which she types today's times.
import router
import widgets/toasts
import ../forms/day_form { DayDraft }
import ../forms/shift_form { ShiftDraft }
import ../rules/entry { Entry }
import ../rules/shift { Shift }
import ../state
import ../wall_clock
import ./saving
import ./shift_fields { ShiftFields }

// What she has typed is kept outside the view, so that it outlasts a look at another screen.
var draft = ShiftDraft {}
var problem: Text? = none

// The times that the fields last got from the log, or sent to it. Anything else in them is typing.
var exchanged: Shift? = none

// It's none while there's no log, or today takes no times.
live entry: Entry? = if state.log is some(log) and log.takes_times(wall_clock.today) {
  log.entry_on(wall_clock.today)
} else {
  none
}

live is_unsaved = (@draft.to_shift() != @entry?.shift) catch _ { true }

// A button, an undo or another tab may change the times too.
task follow_saved_times {
  restart on @entry?.shift, @entry is none, wall_clock.today, state.is_example

  is_typing = (@draft.to_shift() != @exchanged) catch _ { true }
  if is_typing and @is_unsaved and state.log is not none {
    toasts.show(
      "The day has changed, so the times that you were typing weren’t saved.",
      kind: :error,
    )
  }

  // If they're just what she typed, she may still be typing, so her rows stay as they are.
  @draft = if @is_unsaved { ShiftDraft.of(@entry?.shift) } else { @draft.tidied() }
  @exchanged = @entry?.shift
  @problem = none
}

task guard_unsaved_times {
  run while @is_unsaved

  await router.ask_before_leaving("Leave without saving today’s times?")
}

fn save() {
  shown = @entry else return
  @exchanged = @draft.to_shift() catch e {
    @problem = e.message
    return
  }

  @problem = none
  day = DayDraft { ..DayDraft.of(wall_clock.today, shown), times: @draft }
  if saving.save(day) is :refused(_) {
    toasts.show("Another tab has changed today. What you typed wasn’t saved.", kind: :error)
  }
}

// The times are saved whenever she leaves a field, as long as they make sense together.
pub view PunchCard() {
  <div on.change={save()}>
    <ShiftFields draft={edit @draft}/>
    <p class="hint" class.unsaved={@problem is not none} role="status">
      if @problem is some(message) {
        "Not saved yet. {message}"
      } else {
        "Type 830, 8:30 or 5pm. It’s saved when you leave the field."
      }
    </p>
  </div>
}
