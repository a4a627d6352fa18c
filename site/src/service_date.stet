// The date of the service, and how long there is to go.
import locale
import time

pub view ServiceDate(date: time.Date) {
  var today = locale.local_date(Clock.now())

  task keep_up_with_the_date {
    loop {
      await sleep(10m)
      @today = locale.local_date(Clock.now())
    }
  }

  <span class="service-date">
    {locale.date(date)}
    if @today is some(today) { " · {countdown(time.days_between(today, date))}" }
  </span>
}

fn countdown(days: Int) -> Text {
  if days < 0 { return "Mazel tov!" }
  match days {
    0 => "today"
    1 => "tomorrow"
    else => "{days} days to go"
  }
}
