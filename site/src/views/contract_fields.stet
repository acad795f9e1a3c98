// The fields for a contract's terms, on the first screen and in a contract's editor.
import icons { Icon }
import ../dates
import ../forms/terms_form { BreakRuleDraft, Term, TermsDraft, Weekday }
import ../rules/minutes

pub view ContractFields(edit draft: TermsDraft, on.edited: Term) {
  <fieldset>
    <legend>"Contract hours"</legend>
    <div class="week">
      for i, _ in dates.weekday_names key i {
        <TermFields term={:hours(i)} draft={edit @draft} on.edited={on.edited(value)}/>
      }
    </div>
    <small class="weekly-hours">
      if @draft.weekly_hours() is some(total) {
        "{minutes.length(total)} a week"
      } else {
        "Type hours like 7:30, 7.5 or 7h 30m."
      }
    </small>
  </fieldset>
  for term in [Term.breaks, :carryover_limit, :daily_maximum] key term {
    <TermFields term={term} draft={edit @draft} on.edited={on.edited(value)}/>
  }
}

// Only this says when a term is edited. That's once she types in it, even just what it showed.
view TermFields(term: Term, edit draft: TermsDraft, on.edited: Term) {
  // An empty row isn't a rule, so adding or removing one edits nothing.
  fn remove_rule(row: Int) {
    if not @draft.break_rules.remove(row).is_blank() { on.edited(term) }
  }

  <div class="term" on.input={on.edited(term)}>
    match term {
      :hours(weekday) => <HoursField weekday={weekday} draft={edit @draft}/>
      :breaks => <BreakRuleFields draft={edit @draft} on.remove={remove_rule(value)}/>
      :carryover_limit => <LimitField name="Carryover limit" text={edit @draft.carryover_limit}>
        "passes into the next month"
      </LimitField>
      :daily_maximum => <LimitField name="Daily maximum" text={edit @draft.daily_maximum}>
        "is credited for one day"
      </LimitField>
    }
  </div>
}

view HoursField(weekday: Weekday, edit draft: TermsDraft) {
  name = dates.weekday_names[weekday]

  <label>
    {dates.abbreviated(name)}
    <input aria-label={name} placeholder="off" value={edit @draft.hours[weekday]}/>
  </label>
}

view LimitField(name: Str, edit text: Text, children: view()) {
  <fieldset>
    <legend>{name}</legend>
    <div class="sentence">
      <span>"At most"</span>
      <input aria-label={name} placeholder="no limit" value={edit @text}/>
      <span>children()</span>
    </div>
  </fieldset>
}

view BreakRuleFields(edit draft: TermsDraft, on.remove: Int) {
  <fieldset tabindex="-1">
    <legend>"Minimum breaks"</legend>
    for i, _ in @draft.break_rules key i {
      <div class="sentence">
        <span>"Over"</span>
        <input aria-label="Hours worked, rule {i + 1}" value={edit @draft.break_rules[i].after}/>
        <span>"needs"</span>
        <input aria-label="Minimum break, rule {i + 1}" value={edit @draft.break_rules[i].minimum}/>
        <button
          type="button"
          class="ghost icon"
          aria-label="Remove rule {i + 1}"
          on.click={on.remove(i)}
        >
          <Icon name={icons.x}/>
        </button>
      </div>
    }
    <button type="button" class="link" on.click={@draft.break_rules.push(BreakRuleDraft {})}>
      "Add a break rule"
    </button>
    <label>
      <input type="checkbox" checked={edit @draft.is_phased}/>
      "Deduct a missing break only from the time beyond those hours"
    </label>
  </fieldset>
}
