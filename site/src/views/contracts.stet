// The contracts that she has had or will have, and the dialog that edits one.
import icons { Icon }
import time { Date }
import widgets/dialog
import ../dates
import ../forms/contract_form { ContractDraft, Target }
import ../rules/breaks { BreakPolicy }
import ../rules/contract { Contract }
import ../rules/logbook { Logbook }
import ../rules/minutes { length }
import ../state
import ./contract_fields { ContractFields }
import ./parts { ProblemNote }

pub view ContractsPanel(log: Logbook, today: Date) {
  var editing: Target? = none
  live current = log.latest_change(today)

  <section class="panel" id="contracts" tabindex="-1">
    <header class="row">
      <h2>"Contracts"</h2>
      <button class="primary end" on.click={@editing = :new}>
        <Icon name={icons.plus}/>"Add a change"
      </button>
    </header>
    <p class="muted">
      "When your hours or your employer’s rules change, add a change from that day. Earlier days keep their old terms."
    </p>
    for from in log.contract_changes.keys().sorted().reversed() key from {
      <ContractCard
        title="From {dates.with_year(from)}"
        contract={log.contract_changes[from]}
        is_current={@current == from}
        on.open={@editing = :change(from)}
      />
    }
    <ContractCard
      title="First contract"
      contract={log.first_contract}
      is_current={@current is none}
      on.open={@editing = :first}
    />
  </section>
  if @editing is some(target) {
    <ContractEditor log={log} target={target} today={today} on.close={@editing = none}/>
  }
}

view ContractCard(title: Str, contract: Contract, is_current: Bool, on.open) {
  <article class.current={is_current}>
    <header class="row">
      <h3>{title}</h3>
      if is_current { <span class="badge primary">"In force"</span> }
      <button class="small end" on.click={on.open()}>"Edit"</button>
    </header>
    <dl>
      for i, owed in contract.hours if owed > 0 key i {
        <div><dt>{dates.abbreviated(dates.weekday_names[i])}</dt><dd>{length(owed)}</dd></div>
      }
      <div class="total"><dt>"Week"</dt><dd>{length(contract.weekly_hours())}</dd></div>
    </dl>
    <p class="muted">
      {describe(contract.breaks)}
      if contract.carryover_limit is some(limit) {
        " At most {length(limit)} carries over."
      } else {
        " Everything carries over."
      }
      if contract.daily_maximum is some(maximum) { " The daily maximum is {length(maximum)}." }
    </p>
  </article>
}

fn describe(policy: BreakPolicy) -> Text {
  if policy.rules.is_empty() { return "No break is required." }
  rules = policy.rules.map(rule => "{length(rule.minimum)} after {length(rule.after)}")
  phasing = if policy.is_phased { ", phased in" } else { "" }
  "The minimum break is {rules.join(" and ")}{phasing}."
}

view ContractEditor(log: Logbook, target: Target, today: Date, on.close) {
  var from = target.suggested_date(today, log.start)
  var draft =
    ContractDraft.of(if @from is some(date) { log.contract_on(date) } else { log.first_contract })
  var problem: Text? = none
  live title = if target == :new { "Add a contract change" } else { "Correct this contract" }
  live in_force = @from.map(date => log.contract_on(date))

  task follow_the_date {
    run while target == :new
    restart on @in_force

    if @in_force is some(contract) { @draft.follow(contract) }
  }

  fn save(typed: ContractDraft, replaced: Target, date: Date?) {
    state.save(book => typed.save(edit book, replaced, date)) catch e {
      @problem = e.message
      return
    }

    on.close()
  }

  fn remove(typed: ContractDraft, date: Date) {
    state.save(book => typed.remove(edit book, date)) catch e {
      @problem = e.message
      return
    }

    on.close()
  }

  <dialog.AlertDialog aria-label={@title} on.close={on.close()}>
    <form on.submit={save(@draft, target, @from)} on.input={@problem = none}>
      <h2>{@title}</h2>
      if target != :new {
        <p class="muted">"Every day under it is worked out again, including those in the past."</p>
      }
      if target != :first {
        <label>"In force from" <input type="date" value={edit @from}/></label>
      }
      if target.last_day(log, @from) is some(last) {
        <p class="muted until">
          "These terms apply until {dates.with_year(last)}, the day before your next change."
        </p>
      }
      <ContractFields draft={edit @draft} on.edited={@draft.edited.add(value)}/>
      <ProblemNote message={@problem}/>
      <footer>
        if target is :change(date) {
          <button type="button" class="ghost apart" on.click={remove(@draft, date)}>
            "Remove change"
          </button>
        }
        <button type="button" on.click={on.close()}>"Cancel"</button>
        <button class="primary">"Save"</button>
      </footer>
    </form>
  </dialog.AlertDialog>
}
