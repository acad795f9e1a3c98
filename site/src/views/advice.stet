// Warns of hours that are about to be forfeited, and plans the days off to use them on.
import time { Date }
import widgets/toasts
import ../dates
import ../rules/forecast { Forecast }
import ../rules/logbook { Logbook }
import ../rules/minutes { length, signed }
import ../rules/offer { Offer, Refusal }
import ../rules/plan { Plan }
import ../state { Erased }
import ../wall_clock
import ./saving

const most_offers = 5

pub view AdvicePanel(log: Logbook, today: Date) {
  live forecast = Forecast.of(log, today)
  live plan = Plan.of(@forecast, wall_clock.now)
  live first = @forecast.months[0]

  <section class="panel" id="advice" class.at-risk={@plan is not none} tabindex="-1">
    if @plan is some(plan) {
      <Warning forecast={@forecast} plan={plan}/>
    } else {
      <h2 class="eyebrow">"Carryover"</h2>
      <p class="lead">"No hours are at risk"</p>
      <p>
        "If you keep to your contract hours and your plans, {dates.month_name(@first.month)} "
        "closes at {signed(@first.closing)}."
      </p>
    }
    if log.next_time_off(today) is some(date) {
      <p class="booked">"Your next flex time off is on " <b>{dates.with_weekday(date)}</b> "."</p>
    }
    <small class="pace">
      "This advice supposes your usual extra of {length(@forecast.extra)} a day, until "
      "{dates.day_and_month(@first.month.last_day())}."
      if @first.days.any(day => log.contract_on(day.date).daily_maximum is not none) {
        " It allows for your daily maximum."
      }
    </small>
  </section>
}

view Warning(forecast: Forecast, plan: Plan) {
  live forfeited = forecast.months.first_where(each => each.month == plan.loss.month)?.forfeited

  <h2 class="eyebrow">
    "{length(plan.loss.amount)} will be lost after {dates.day_and_month(plan.loss.month.last_day())}"
    if @forfeited != plan.loss.amount { " at your pace" }
  </h2>
  if plan.days.is_empty() {
    <p class="lead">"Work shorter days if you can"</p>
    if offer.open_days(forecast, plan.loss).is_empty() {
      notice = forecast.log.preferences.notice.with_noun("day", "days")
      <p>"No free workday is left after your notice of {notice}."</p>
    } else {
      <p>"Your balance can’t pay for a day or an afternoon off yet."</p>
    }
  } else {
    <Proposal plan={plan} offers={offer.offers(forecast, plan.loss, wall_clock.now)}/>
  }
}

view Proposal(plan: Plan, offers: [Offer]) {
  live is_one_day = plan.days.size == 1

  // A plan of one day is the first offer, which then needs no button of its own.
  live singles = offers[if @is_one_day { 1 } else { 0 }..min(most_offers, offers.size)]

  if @is_one_day {
    <p class="lead">"Take {describe(plan.days[0])} off"</p>
  } else {
    <p class="lead">"Take time off on {plan.days.size} days"</p>
    <ul>
      for day in plan.days {
        <li>
          "{if day.portion == :afternoon { "The afternoon" } else { "All" }} of {dates.with_weekday(day.date)}"
        </li>
      }
    </ul>
  }
  <p>
    "That uses {length(plan.used())} of your balance, and saves {length(plan.saved())} from being lost. "
    if plan.still_lost() > 0 {
      "{length(plan.still_lost())} would still be lost."
    } else {
      "{dates.month_name(plan.loss.month)} would then lose nothing."
    }
  </p>
  <div class="row">
    <BookButton class="primary" shown={plan} on.book={book_plan(value)}>
      if @is_one_day { "Book it" } else { "Book them all" }
    </BookButton>
    if not @singles.is_empty() {
      <span>
        if @is_one_day { "or" } else { "or just" }
      </span>
    }
    for offer in @singles {
      <BookButton
        class="small"
        data-tip="Uses {length(offer.cost)}, and saves {length(offer.saved)}"
        shown={offer}
        on.book={book_offer(value)}
      >
        {dates.short(offer.date)}
        if offer.portion == :afternoon { " (½)" }
      </BookButton>
    }
  </div>
}

// It books what it showed as the press began. The advice may have changed by the time of the click,
// since a press that takes the focus from one of today's fields saves that field first.
view BookButton<T: Copy + Owned>(shown: T, children: view(), on.book: T, ...button) {
  var pressed: T? = none

  <button
    ...
    on.pointerdown={@pressed = shown}
    on.keydown={if not event.repeat { @pressed = shown }}
    on.pointercancel={@pressed = none}
    on.blur={@pressed = none}
    on.click={
      began_on = @pressed.take()

      // The second half of a double click would book the next offer too.
      if event.click_count > 1 { return }

      // A tap lands on whatever has moved under the finger. A screen reader's click has no press.
      if began_on is none and event.touch { return }
      on.book(began_on else shown)
    }
  >
    children()
  </button>
}

fn describe(offer: Offer) -> Text {
  day = dates.with_weekday(offer.date)
  if offer.portion == :afternoon { "the afternoon of {day}" } else { day }
}

table reason_for(refusal: Refusal) -> Str {
  :not_free  => "Another tab has changed that day."
  :too_soon  => "That day is now too soon."
  :overdraws => "Your balance can no longer pay for that."
}

fn book_offer(shown: Offer) {
  wall_clock.refresh()
  today = wall_clock.today
  state.change(log => offer.book(edit log, shown.date, shown.portion, today)) catch e {
    match e {
      Refusal(why) => toasts.show("{reason_for(why)} Nothing was booked.", kind: :error)
      Erased(_) => saving.report_erased()
    }

    return
  }

  toasts.show("You have {describe(shown)} off.", kind: :success)
}

fn book_plan(shown: Plan) {
  wall_clock.refresh()
  (today, now) = (wall_clock.today, wall_clock.now)

  // It's out of date too if another tab has erased the log.
  state.change(log => shown.book(edit log, today, now)) catch _ {
    toasts.show("That plan is out of date, so nothing was booked.", kind: :error)
    return
  }

  booked = if shown.days is [day] {
    "{describe(day)} off"
  } else {
    "time off on {shown.days.size} days"
  }

  toasts.show("You have {booked}.", kind: :success)
}
