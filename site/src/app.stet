import site
import widgets/toasts
import widgets/tooltips
import ./state
import ./views/welcome { Welcome }
import ./views/workspace { Workspace }

const config = site.Config { base: "./" }

view Page() {
  if state.log is some(log) { <Workspace log={log}/> } else { <Welcome/> }
  <toasts.ToastList/>
  <tooltips.Tooltips/>
}
