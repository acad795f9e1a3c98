// Saving a form, and telling her what came of it.
import ../forms/draft { Draft }
import ../state

// If it's `erased`, she has been told. Each form has its own way to tell her the rest.
pub type Outcome = saved | refused(Text) | erased

pub fn save(draft: any Draft) -> Outcome {
  is_saved = state.save(log => draft.save(edit log)) catch e { return :refused(e.message) }
  if is_saved { :saved } else { :erased }
}

// A dialog closes as it saves. If it's refused, it stays open with her typing, and has a `problem`.
pub helper dialog_saver(on.close) {
  pub var problem: Text? = none

  pub fn submit(draft: any Draft) {
    if save(draft) is :refused(why) { @problem = why } else { on.close() }
  }

  pub fn clear_problem() { @problem = none }
}
