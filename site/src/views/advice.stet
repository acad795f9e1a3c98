// Warns of hours that are about to be forfeited, and offers a day off to use them on.
import time { Date }
import widgets/toasts
import ../dates
import ../rules/day_off { Offer, Risk }
import ../rules/ledger { Statement }
import ../rules/logbook { Logbook }
import ../rules/minutes { length, signed }
import ../state

const most_other_offers = 4

// `forecast` has the statements from this month on.
pub view AdvicePanel(log: Logbook, forecast: [Statement], today: Date) {
  live risk = day_off.next_risk(log, forecast, today)

  <section class="panel" id="advice" class.at-risk={@risk is not none} tabindex="-1">
    if @risk is some(risk) {
      <Warning risk={risk}/>
    } else {
      <h2 class="eyebrow">"Carryover"</h2>
      <p class="lead">"No hours are at risk"</p>
      <p>
        "If you keep to your contract hours and your plans, {dates.month_name(forecast[0].month)} "
        "closes at {signed(forecast[0].closing)}."
      </p>
    }
    if log.next_time_off(today) is some(date) {
      <p class="booked">"Your next flex time off is on " <b>{dates.with_weekday(date)}</b> "."</p>
    }
  </section>
}

view Warning(risk: Risk) {
  <h2 class="eyebrow">
    "{length(risk.statement.forfeited)} will be lost after {dates.day_and_month(risk.statement.month.last_day())}"
  </h2>
  if risk.offers.first() is some(best) {
    <p class="lead">"Take {describe(best)} off"</p>
    <p>
      "That uses {length(best.cost)} of your balance, and saves {length(best.saved)} from being lost."
    </p>
    <div class="row">
      <button class="primary" on.click={book(best, event)}>"Book it"</button>
      if risk.offers.size > 1 { <span>"or"</span> }
      for i, offer in risk.offers if 1 <= i <= most_other_offers {
        <button class="small" on.click={book(offer, event)}>
          {dates.short(offer.date)}
          if offer.is_half_day { " (½)" }
        </button>
      }
    </div>
  } else {
    <p class="lead">"Work shorter days if you can"</p>
    <p>"No free day is left that would save it without putting you under your hours."</p>
  }
}

fn describe(offer: Offer) -> Text {
  day = dates.with_weekday(offer.date)
  if offer.is_half_day { "the afternoon of {day}" } else { day }
}

fn book(offer: Offer, click: PointerEvent) {
  // The second half of a double click would book the next offer too.
  if click.click_count > 1 { return }
  state.change(log => day_off.book(edit log, offer.date, offer.is_half_day)) catch _ {
    toasts.show("Another tab has changed that day. Nothing was booked.", kind: :error)
    return
  }

  toasts.show("You have {describe(offer)} off.", kind: :success)
}
