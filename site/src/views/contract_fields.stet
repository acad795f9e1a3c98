// The fields for a contract's terms, on the first screen and in a contract's editor.
import icons { Icon }
import ../dates
import ../forms/contract_form { BreakRuleDraft, ContractDraft }
import ../rules/minutes

pub view ContractFields(edit draft: ContractDraft) {
  <fieldset>
    <legend>"Contract hours"</legend>
    <div class="week">
      for i, name in dates.weekday_names key i {
        <label>
          {dates.abbreviated(name)}
          <input
            aria-label={name}
            placeholder="off"
            value={edit @draft.hours[i]}
            on.input={@draft.edited.add(:hours(i))}
          />
        </label>
      }
    </div>
    <small class="weekly-hours">
      if @draft.weekly_hours() is some(total) {
        "{minutes.length(total)} a week"
      } else {
        "Type hours like 7:30, 7.5 or 7h 30m."
      }
    </small>
  </fieldset>
  <BreakRuleFields draft={edit @draft}/>
  <fieldset on.input={@draft.edited.add(:carryover_limit)}>
    <legend>"Carryover limit"</legend>
    <div class="sentence">
      <span>"At most"</span>
      <input
        aria-label="Carryover limit"
        placeholder="no limit"
        value={edit @draft.carryover_limit}
      />
      <span>"passes into the next month"</span>
    </div>
  </fieldset>
  <fieldset on.input={@draft.edited.add(:daily_maximum)}>
    <legend>"Daily maximum"</legend>
    <div class="sentence">
      <span>"At most"</span>
      <input aria-label="Daily maximum" placeholder="no limit" value={edit @draft.daily_maximum}/>
      <span>"is credited for one day"</span>
    </div>
  </fieldset>
}

view BreakRuleFields(edit draft: ContractDraft) {
  <fieldset tabindex="-1" on.input={@draft.edited.add(:breaks)}>
    <legend>"Minimum breaks"</legend>
    for i, _ in @draft.break_rules key i {
      <div class="sentence">
        <span>"Over"</span>
        <input aria-label="Hours worked, rule {i + 1}" value={edit @draft.break_rules[i].after}/>
        <span>"needs"</span>
        <input aria-label="Minimum break, rule {i + 1}" value={edit @draft.break_rules[i].minimum}/>
        <button
          type="button"
          class="ghost icon"
          aria-label="Remove rule {i + 1}"
          on.click={@draft.remove_break_rule(i)}
        >
          <Icon name={icons.x}/>
        </button>
      </div>
    }
    <button type="button" class="link" on.click={@draft.break_rules.push(BreakRuleDraft {})}>
      "Add a break rule"
    </button>
    <label>
      <input type="checkbox" checked={edit @draft.is_phased}/>
      "Deduct a missing break only from the time beyond those hours"
    </label>
  </fieldset>
}
