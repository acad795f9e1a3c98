// The balance drawn day by day, with each month's limit and what it cut off.
import ../dates
import ../rules/ledger { Statement }
import ../rules/minutes { length, per_hour, signed }

const most_grid_steps = 5

// The drawing's units are days across and minutes up, and the browser stretches it to fit.
data Point { day: Int, balance: Int, is_forecast: Bool }

// A month that forfeits something ends with two points, one above the other.
fn trace_balance(statements: [Statement]) -> List<Point> {
  var points: List<Point> = [Point { day: 0, balance: statements[0].opening, is_forecast: false }]
  for statement in statements {
    for reading in statement.readings() {
      day = points[points.size - 1].day + 1
      points.push(Point { day, balance: reading.balance, is_forecast: reading.is_forecast })
    }

    if statement.forfeited > 0 {
      points.push(Point { ..points[points.size - 1], balance: statement.closing })
    }
  }

  points
}

// Returns evenly spaced whole hours that take in zero and all of `values`, the highest first.
fn grid_levels(values: [Int]) -> List<Int> {
  (low, high) = (min(0, values.min() else 0), max(per_hour, values.max() else 0))
  step = (high - low).ceil_div(most_grid_steps * per_hour) * per_hour
  top = high.ceil_div(step)
  List.filled_by(top - low.floor_div(step) + 1, i => (top - i) * step)
}

fn polyline(points: [Point]) -> Text {
  points.map(point => "{point.day},{-point.balance}").join(" ")
}

// There has to be at least one statement.
pub view BalanceChart(statements: [Statement]) {
  live points = trace_balance(statements)
  live known = @points.count(point => not point.is_forecast)
  live levels = grid_levels(
    @points.map(point => point.balance) + statements.map(each => Int(each.limit else 0))
  )
  live width = statements.sum(each => each.days.size)
  live height = @levels[0] - @levels[@levels.size - 1]

  <figure>
    <div class="levels" aria-hidden="true">
      for level in @levels { <small>{signed(level)}</small> }
    </div>
    <svg
      viewBox="0 {-@levels[0]} {@width} {@height}"
      preserveAspectRatio="none"
      role="img"
      aria-label="The balance, day by day"
    >
      for level in @levels {
        <line class="rule" class.zero={level == 0} x1="0" x2={@width} y1={-level} y2={-level}/>
      }
      <polygon points="0,0 {polyline(@points[..@known])} {@points[@known - 1].day},0"/>
      <polyline class="known" points={polyline(@points[..@known])}/>
      <polyline class="forecast" points={polyline(@points[@known - 1..])}/>
      for i, statement in statements key statement.month {
        <MonthMarks statement={statement} left={statements[..i].sum(each => each.days.size)}/>
      }
    </svg>
    <div class="months" aria-hidden="true">
      for statement in statements key statement.month {
        <small style.flex-grow="{statement.days.size}">
          {dates.abbreviated(dates.month_name(statement.month))}
        </small>
      }
    </div>
    <figcaption>
      <small class="known">"Balance"</small>
      <small class="forecast">"Forecast"</small>
      <small class="limit">"Carryover limit"</small>
      <small class="lost">"Forfeited"</small>
    </figcaption>
  </figure>
}

view MonthMarks(statement: Statement, left: Int) {
  right = left + statement.days.size

  if statement.limit is some(limit) {
    <line class="limit" x1={left} x2={right} y1={-limit} y2={-limit}/>
  }
  if statement.forfeited > 0 {
    <line
      class="lost"
      data-tip="{length(statement.forfeited)} forfeited after {dates.month_name(statement.month)}"
      x1={right}
      x2={right}
      y1={-statement.closing - statement.forfeited}
      y2={-statement.closing}
    />
  }
}
