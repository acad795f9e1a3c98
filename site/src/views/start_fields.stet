// The fields for where the log begins, on the first screen and in Settings.
import ../forms/start_form { StartDraft }

pub view StartFields(edit draft: StartDraft) {
  <div class="pair">
    <label>"Count from" <input type="date" value={edit @draft.start}/></label>
    <label>
      "Balance before that day" <input placeholder="0, +3:20 or -45m" value={edit @draft.opening}/>
    </label>
  </div>
}
