// The fields for when she started, took her breaks and stopped.
import ../forms/shift_form { BreakDraft, ShiftDraft }

pub view ShiftFields(edit draft: ShiftDraft) {
  <div class="times">
    <TimeField label="Started" text={edit @draft.start}/>
    for i, _ in @draft.breaks key i {
      name = if @draft.breaks.size == 1 { "Lunch" } else { "Break {i + 1}" }
      <TimeField label="{name} from" text={edit @draft.breaks[i].from}/>
      <TimeField label="{name} to" text={edit @draft.breaks[i].to}/>
    }
    <TimeField label="Stopped" text={edit @draft.stop}/>
    <button type="button" class="link" on.click={@draft.breaks.push(BreakDraft {})}>
      "Add a break"
    </button>
  </div>
}

view TimeField(label: Str, edit text: Text) {
  <label>
    {label}
    <input inputmode="decimal" autocomplete="off" placeholder="--:--" value={edit @text}/>
  </label>
}
