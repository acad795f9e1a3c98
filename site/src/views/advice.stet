// Warns of hours that are about to be forfeited, and offers a day off to use them on.
import time { Date }
import widgets/toasts
import ../dates
import ../rules/day_off { Offer, Refusal }
import ../rules/forecast { Forecast, Loss }
import ../rules/logbook { Logbook }
import ../rules/minutes { length, signed }
import ../state
import ../wall_clock

const most_other_offers = 4

pub view AdvicePanel(log: Logbook, today: Date) {
  live forecast = Forecast.of(log, today)
  live loss = @forecast.next_loss(wall_clock.now)
  live first = @forecast.months[0]

  <section class="panel" id="advice" class.at-risk={@loss is not none} tabindex="-1">
    if @loss is some(loss) {
      <Warning forecast={@forecast} loss={loss}/>
    } else {
      <h2 class="eyebrow">"Carryover"</h2>
      <p class="lead">"No hours are at risk"</p>
      <p>
        "If you keep to your contract hours and your plans, {dates.month_name(@first.month)} "
        "closes at {signed(@first.closing)}."
      </p>
    }
    if log.next_time_off(today) is some(date) {
      <p class="booked">"Your next flex time off is on " <b>{dates.with_weekday(date)}</b> "."</p>
    }
    <small class="pace">
      "This advice supposes your usual extra of {length(@forecast.extra)} a day, until "
      "{dates.day_and_month(@first.month.last_day())}."
    </small>
  </section>
}

view Warning(forecast: Forecast, loss: Loss) {
  live offers = day_off.offers(forecast, loss, wall_clock.now)

  <h2 class="eyebrow">
    "{length(loss.amount)} will be lost after {dates.day_and_month(loss.month.last_day())}"
  </h2>
  if @offers.first() is some(best) {
    <p class="lead">"Take {describe(best)} off"</p>
    <p>
      "That uses {length(best.cost)} of your balance, and saves {length(best.saved)} from being lost."
    </p>
    <div class="row">
      <button class="primary" on.click={book(best, event)}>"Book it"</button>
      if @offers.size > 1 { <span>"or"</span> }
      for i, offer in @offers if 1 <= i <= most_other_offers {
        <button class="small" on.click={book(offer, event)}>
          {dates.short(offer.date)}
          if offer.is_half_day { " (½)" }
        </button>
      }
    </div>
  } else {
    <p class="lead">"Work shorter days if you can"</p>
    if day_off.open_days(forecast, loss).is_empty() {
      notice = forecast.log.preferences.notice.with_noun("day", "days")
      <p>"No free workday is left after your notice of {notice}."</p>
    } else {
      <p>"Your balance can’t pay for a day or an afternoon off yet."</p>
    }
  }
}

fn describe(offer: Offer) -> Text {
  day = dates.with_weekday(offer.date)
  if offer.is_half_day { "the afternoon of {day}" } else { day }
}

table reason_for(refusal: Refusal) -> Str {
  :not_free  => "Another tab has changed that day."
  :too_soon  => "That day is now too soon."
  :overdraws => "Your balance can no longer pay for that."
}

fn book(offer: Offer, click: PointerEvent) {
  // The second half of a double click would book the next offer too.
  if click.click_count > 1 { return }
  wall_clock.refresh()
  today = wall_clock.today
  state.change(log => day_off.book(edit log, offer.date, offer.is_half_day, today)) catch refusal {
    toasts.show("{reason_for(refusal)} Nothing was booked.", kind: :error)
    return
  }

  toasts.show("You have {describe(offer)} off.", kind: :success)
}
