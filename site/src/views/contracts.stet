// The contracts that she has had or will have.
import icons { Icon }
import time { Date }
import ../dates
import ../rules/breaks { BreakPolicy }
import ../rules/contract { Contract }
import ../rules/logbook { Logbook }
import ../rules/minutes { length }
import ./contract_editors { ChangeEditor, FirstContractEditor, NewChangeEditor }

// Which of the log's contracts she's editing.
type Target = first | change(Date) | new

pub view ContractsPanel(log: Logbook, today: Date) {
  var editing: Target? = none
  live current = log.latest_change(today)

  <section class="panel" id="contracts" tabindex="-1">
    <header class="row">
      <h2>"Contracts"</h2>
      <button class="primary end" on.click={@editing = :new}>
        <Icon name={icons.plus}/>"Add a change"
      </button>
    </header>
    <p class="muted">
      "When your hours or your employer’s rules change, add a change from that day. Earlier days keep their old terms."
    </p>
    for from in log.contract_changes.keys().sorted().reversed() key from {
      <ContractCard
        title="From {dates.with_year(from)}"
        contract={log.contract_changes[from]}
        is_current={@current == from}
        on.open={@editing = :change(from)}
      />
    }
    <ContractCard
      title="First contract"
      contract={log.first_contract}
      is_current={@current is none}
      on.open={@editing = :first}
    />
  </section>
  if @editing is some(target) {
    match target {
      :first => <FirstContractEditor log={log} on.close={@editing = none}/>
      :change(from) => <ChangeEditor log={log} from={from} on.close={@editing = none}/>
      :new => <NewChangeEditor log={log} today={today} on.close={@editing = none}/>
    }
  }
}

view ContractCard(title: Str, contract: Contract, is_current: Bool, on.open) {
  <article class.current={is_current}>
    <header class="row">
      <h3>{title}</h3>
      if is_current { <span class="badge primary">"In force"</span> }
      <button class="small end" on.click={on.open()}>"Edit"</button>
    </header>
    <dl>
      for i, owed in contract.hours if owed > 0 key i {
        <div><dt>{dates.abbreviated(dates.weekday_names[i])}</dt><dd>{length(owed)}</dd></div>
      }
      <div class="total"><dt>"Week"</dt><dd>{length(contract.weekly_hours())}</dd></div>
    </dl>
    <p class="muted">
      {describe(contract.breaks)}
      if contract.carryover_limit is some(limit) {
        " At most {length(limit)} carries over."
      } else {
        " Everything carries over."
      }
      if contract.daily_maximum is some(maximum) { " The daily maximum is {length(maximum)}." }
    </p>
  </article>
}

fn describe(policy: BreakPolicy) -> Text {
  if policy.rules.is_empty() { return "No break is required." }
  rules = policy.rules.map(rule => "{length(rule.minimum)} after {length(rule.after)}")
  phasing = if policy.is_phased { ", phased in" } else { "" }
  "The minimum break is {rules.join(" and ")}{phasing}."
}
