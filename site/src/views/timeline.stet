// Today drawn along a ruler of hours.
import ../rules/minutes { Time, clock, per_hour }
import ../rules/shift { Shift }

// The ruler covers at least these hours, so that it seldom moves during a day.
const usual_first_hour = 7
const usual_last_hour = 19

table Activity | label: Str {
  work         | "Work"
  rest         | "Break"
  left         | "Still to work"
}

data Stretch { activity: Activity, from: Time, to: Time }

fn stretches_of(shift: Shift, now: Time, home: Time?) -> List<Stretch> {
  var found = List<Stretch>()
  reached = if shift.is_over { shift.last_stamp() } else { max(now, shift.last_stamp()) }
  for i, from in shift.stamps {
    activity: Activity = if i % 2 == 0 { :work } else { :rest }
    found.push(Stretch { activity, from, to: shift.stamps.get(i + 1) else reached })
  }

  if not shift.is_over and home is some(to) {
    found.push(Stretch { activity: :left, from: reached, to })
  }

  found.filter(stretch => stretch.from < stretch.to)
}

pub view Timeline(shift: Shift, now: Time, home: Time?) {
  live stretches = stretches_of(shift, now, home)
  live first_hour = min(usual_first_hour, shift.start() / per_hour)
  live last_hour =
    max(usual_last_hour, (@stretches.last()?.to else shift.start()).ceil_div(per_hour))

  fn percent(time: Int) -> F64 {
    100.0 * F64(time - @first_hour * per_hour) / F64((@last_hour - @first_hour) * per_hour)
  }

  <div class="timeline">
    <div class="track">
      for i, stretch in @stretches key i {
        label = "{stretch.activity.label}, {clock(stretch.from)} to {clock(stretch.to)}"
        <span
          class="stretch is-{stretch.activity.name}"
          role="img"
          aria-label={label}
          data-tip={label}
          style.left="{percent(stretch.from)}%"
          style.right="{100.0 - percent(stretch.to)}%"
        ></span>
      }
      if 0.0 <= percent(now) <= 100.0 {
        <span class="now" style.left="{percent(now)}%"><small>{clock(now)}</small></span>
      }
    </div>
    <div class="ruler" aria-hidden="true">
      for hour in @first_hour..=@last_hour { <small>"{hour}"</small> }
    </div>
  </div>
}
