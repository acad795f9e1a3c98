// The screen that looks back over the log, and as far ahead as next month.
import time { Date }
import ../rules/ledger { Statement }
import ./chart { BalanceChart }
import ./statements { StatementsPanel }

const months_in_chart = 12

pub view History(statements: [Statement], today: Date) {
  live end = statements.count(each => each.month <= today.year_month()) + 1

  <div class="stack">
    <section class="panel">
      <h2>"Balance, day by day"</h2>
      <BalanceChart statements={statements[max(0, @end - months_in_chart)..@end]}/>
    </section>
    <StatementsPanel statements={statements[..@end]} today={today}/>
  </div>
}
