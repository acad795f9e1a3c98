// The balance so far, and how close it is to the carryover limit.
import ../dates
import ../rules/ledger { Statement }
import ../rules/minutes
import ./parts { Signed }

// `statement` is this month's.
pub view BalancePanel(statement: Statement) {
  live balance = statement.balance_so_far()
  live is_today_open = statement.days.any(day => day.status == :ongoing)

  <section class="panel" id="balance">
    <h2 class="eyebrow">
      if @is_today_open { "Balance before today" } else { "Balance" }
    </h2>
    <p class="figure"><Signed amount={@balance}/></p>
    if statement.limit is some(limit) {
      <Gauge balance={@balance} limit={limit}/>
      <p class="muted">
        "{distance_from(limit, @balance)} {dates.month_name(statement.month)}’s carryover limit of {minutes.length(limit)}."
      </p>
    } else {
      <p class="muted">"There’s no carryover limit this month."</p>
    }
  </section>
}

fn distance_from(limit: Int, balance: Int) -> Text {
  if balance == limit { return "Exactly at" }
  "{minutes.length(balance - limit)} {if balance > limit { "over" } else { "below" }}"
}

view Gauge(balance: Int, limit: Int) {
  live full = max(1, max(balance, limit))

  <div class="gauge" aria-hidden="true">
    <span class="kept" style.width="{max(0, min(balance, limit)) * 100 / @full}%"></span>
    if balance > limit { <span class="excess"></span> }
  </div>
}
