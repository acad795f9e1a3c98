import site
import widgets/dialog
import widgets/toasts
import widgets/tooltips
import ./state
import ./views/welcome { Welcome }
import ./views/workspace { Workspace }

const config = site.Config { base: "./" }

claim before state.erase() { dialog.confirm returned true }
claim before state.replace_log(_) { dialog.confirm returned true }

view Page() {
  if state.log is some(log) { <Workspace log={log}/> }
  if not state.has_own_log { <Welcome/> }
  <dialog.ConfirmDialog/>
  <toasts.ToastList/>
  <tooltips.Tooltips/>
}
