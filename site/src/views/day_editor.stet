// The dialog in which she fills in any day.
import time { Date }
import widgets/dialog
import ../dates
import ../forms/day_form { DayDraft }
import ../rules/day { Day }
import ../rules/entry { Kind }
import ../rules/logbook { Logbook }
import ../rules/minutes { Time }
import ../wall_clock
import ./parts { ProblemNote, Signed }
import ./saving
import ./shift_fields { ShiftFields }
import ./words

pub view DayEditor(log: Logbook, date: Date, on.close) {
  var draft = DayDraft.of(date, log.entry_on(date))
  live saver = saving.dialog_saver(on.close: on.close())

  // A stray click outside mustn't throw away what she has typed.
  <dialog.AlertDialog aria-label={dates.with_weekday(date)} on.close={on.close()}>
    <form on.submit={@saver.submit(@draft)} on.input={@saver.clear_problem()}>
      <header class="row">
        <h2>"{dates.with_weekday(date)} {date.year}"</h2>
        <label class="end">
          <input type="checkbox" role="switch" checked={edit @draft.is_split}/>"Half days"
        </label>
      </header>
      <KindChoice
        name="morning"
        legend={if @draft.is_split { "Morning" } else { "Whole day" }}
        kind={edit @draft.morning}
      />
      if @draft.is_split {
        <KindChoice name="afternoon" legend="Afternoon" kind={edit @draft.afternoon}/>
      }
      if @draft.has_work() {
        <ShiftFields draft={edit @draft.times}/>
      } else {
        <label>
          "Repeat until (optional)" <input type="date" value={edit @draft.repeat_until}/>
        </label>
      }
      <label>"Note" <input autocomplete="off" value={edit @draft.note}/></label>
      if @saver.problem is none { <Preview log={log} draft={@draft}/> }
      <ProblemNote message={@saver.problem}/>
      <footer>
        if log.entries.has(date) {
          <button type="button" class="ghost apart" on.click={@saver.submit(@draft.cleared())}>
            "Clear day"
          </button>
        }
        <button type="button" on.click={on.close()}>"Cancel"</button>
        <button class="primary">"Save"</button>
      </footer>
    </form>
  </dialog.AlertDialog>
}

view KindChoice(name: HtmlName, legend: Str, edit kind: Kind) {
  <fieldset>
    <legend>{legend}</legend>
    for choice in Kind.all {
      <label class="choice kind-{choice.name}">
        <input
          type="radio"
          name={name}
          value={choice.name}
          checked={@kind == choice}
          on.change={@kind = choice}
        />
        {choice.label}
      </label>
    }
  </fieldset>
}

// Says what saving would do, by saving into a copy of the log.
view Preview(log: Logbook, draft: DayDraft) {
  <p class="preview">
    if try_saving(log, draft, wall_clock.today, wall_clock.now) is some((day, repeats)) {
      <b><Signed amount={day.change()}/></b>
      <span>
        {words.arithmetic(day)}
        if repeats > 0 {
          " This also fills {repeats.with_noun("later workday", "later workdays")}, apart from any half that’s already marked."
        }
      </span>
    } else {
      "The day’s total appears once its fields make sense."
    }
  </p>
}

fn try_saving(log: Logbook, draft: DayDraft, today: Date, now: Time) -> (Day, Int)? {
  var trial = copy log
  {
    draft.save(edit trial)
    some((Day.of(trial, draft.date, today, now), draft.repeats(log).size))
  } catch _ {
    none
  }
}
