// The date and the time on her device, to the minute.
import locale
import time { Date }
import ./rules/minutes { Time }

data Reading { date: Date, time: Time }

var latest = read_clock()

pub live today = @latest.date
pub live now = @latest.time

// A sleeping laptop's timers run late, so call this before stamping a time.
pub fn refresh() { @latest = read_clock() }

task keep_time {
  loop {
    await sleep(1s * (60 - time.time_of_day(Clock.now()).second))
    refresh()
  }
}

task catch_up_on_return {
  loop {
    await Window.wait_for(["focus", "visibilitychange"])
    refresh()
  }
}

fn read_clock() -> Reading {
  moment = Clock.now()
  local = moment + (locale.utc_offset(moment) else panic("a device knows its own time zone"))
  face = time.time_of_day(local)
  Reading { date: time.date(local), time: face.hour * minutes.per_hour + face.minute }
}
