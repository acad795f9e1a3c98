// Saving a form, and telling her what came of it.
import widgets/toasts
import ../forms/draft { Draft }
import ../forms/typed { Problem }
import ../state { Erased }

// If it's `erased`, she has been told. Each form has its own way to tell her the rest.
pub type Outcome = saved | refused(Text) | erased

pub fn save(draft: any Draft) -> Outcome {
  state.change(log => draft.save(edit log)) catch e {
    return match e {
      Problem(problem) => :refused(problem.message)
      Erased(_) => {
        report_erased()
        :erased
      }
    }
  }

  :saved
}

pub fn report_erased() {
  toasts.show("Another tab has erased your log, so nothing was saved.", kind: :error)
}

// A dialog closes as it saves. If it's refused, it stays open with her typing, and has a `problem`.
pub helper dialog_saver(on.close) {
  pub var problem: Text? = none

  pub fn submit(draft: any Draft) {
    if save(draft) is :refused(why) { @problem = why } else { on.close() }
  }

  pub fn clear_problem() { @problem = none }
}
