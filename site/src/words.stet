// Amounts and dates as the page writes them.
import time
import ./calendar { Agenda, Calendar, Halves, Use }
import ./dates { Day, Span, calendar_year_of, date_of, weekday_of }

pub const weekday_names = [
  "Monday", "Tuesday", "Wednesday", "Thursday", "Friday", "Saturday", "Sunday",
]

pub fn number(halves: Halves) -> Text {
  sign = if halves < 0 { "−" } else { "" }
  whole = if halves.abs() == 1 { "" } else { "{halves.abs() / 2}" }
  half = if halves % 2 == 0 { "" } else { "½" }
  "{sign}{whole}{half}"
}

pub fn amount(halves: Halves) -> Text {
  if halves.abs() is 1 | 2 { "{number(halves)} day" } else { "{number(halves)} days" }
}

pub fn month_name(month: Int) -> Text { time.month_names[month - 1] }
pub fn short_month(month: Int) -> Text { month_name(month).first_bytes(3) }

pub fn short_date(day: Day) -> Text { "{short_month(date_of(day).month)} {date_of(day).day}" }

pub fn date_and_year(day: Day) -> Text { "{short_date(day)}, {date_of(day).year}" }

pub fn range(span: Span) -> Text {
  (first, last) = (date_of(span.first), date_of(span.last))
  if first == last { return short_date(span.first) }
  if first.year_month() == last.year_month() { return "{short_date(span.first)} – {last.day}" }
  "{short_date(span.first)} – {short_date(span.last)}"
}

// Such as "2027", "2027–28" or "2099–2100".
pub fn leave_year_title(span: Span) -> Text {
  (first, last) = (calendar_year_of(span.first), calendar_year_of(span.last))
  if first == last { return "{first}" }
  if last % 100 == 0 { "{first}–{last}" } else { "{first}–{(last % 100).zero_pad(2)}" }
}

pub fn long_date(day: Day) -> Text {
  date = date_of(day)
  "{weekday_names[weekday_of(day)]}, {month_name(date.month)} {date.day}"
}

fn use_name(use: Use) -> Text {
  match use {
    :rest => "off"
    :holiday => "holiday"
    :work => "work"
    :leave(kind) => kind.noun
  }
}

fn agenda_text(agenda: Agenda) -> Text {
  if agenda.morning == agenda.afternoon { return use_name(agenda.morning) }
  "{use_name(agenda.morning)} in the morning, {use_name(agenda.afternoon)} in the afternoon"
}

pub fn describe_day(calendar: Calendar, day: Day) -> Text {
  occasion = if calendar.holidays.get(day) is some(holiday) { " ({holiday.name})" } else { "" }
  "{long_date(day)}{occasion}: {agenda_text(calendar.agenda(day))}"
}

expect [0, 1, 2, 3, -1, -8].map(halves => amount(halves))
  == ["0 days", "½ day", "1 day", "1½ days", "−½ day", "−4 days"]
