// Writes her requests out, as a message for her manager and as a file for her calendar.
import ./calendar { Kind }
import ./dates { Day, calendar_year_of, date_of }
import ./requests { Request }
import ./words

pub fn message(requests: [Request]) -> Text {
  lines = requests.map(request => "- {line(request)}").join("\n")
  "Hello,\n\nI'd like to request this time off:\n\n{lines}\n\nIn all, that's {totals(requests)}.\n\nThank you!"
}

fn line(request: Request) -> Text {
  asked = "{request.kind.label}, {words.amount(request.amount)}: {period(request)}."
  back = request.back else return asked
  noon = if back.half == :afternoon { " in the afternoon" } else { "" }
  "{asked} Back on {words.long_date(back.day)}{noon}."
}

fn period(request: Request) -> Text {
  (first, last) = (request.first, request.last)
  late_start = if first.half == :afternoon { " (afternoon)" } else { "" }
  early_end = if last.half == :morning { " (morning)" } else { "" }
  end = "{words.long_date(last.day)}, {calendar_year_of(last.day)}{early_end}"
  if first.day == last.day { return end + late_start }
  is_one_year = calendar_year_of(first.day) == calendar_year_of(last.day)
  earlier_year = if is_one_year { "" } else { ", {calendar_year_of(first.day)}" }
  "{words.long_date(first.day)}{earlier_year}{late_start} to {end}"
}

fn totals(requests: [Request]) -> Text {
  var parts = List<Text>()
  for kind in Kind.all {
    total = requests.filter(request => request.kind == kind).sum(request => request.amount)
    if total > 0 { parts.push("{words.amount(total)} of {kind.noun}") }
  }

  parts.join(" and ")
}

// An iCalendar file (RFC 5545), with an all-day event for each request.
pub fn calendar_file(requests: [Request], today: Day) -> Text {
  events = requests.map(request => event(request, today)).join("")
  "BEGIN:VCALENDAR\r\nVERSION:2.0\r\nPRODID:-//Year of Days Off//EN\r\n{events}END:VCALENDAR\r\n"
}

fn event(request: Request, today: Day) -> Text {
  (first, last) = (request.first, request.last)
  late_start = if first.half == :afternoon { " from noon" } else { "" }
  early_end = if last.half == :morning { " until noon" } else { "" }
  lines: List<Text> = [
    "BEGIN:VEVENT",
    "UID:{digits(first.day)}{if first.half == :afternoon { "pm" } else { "am" }}@year-of-days-off",
    "DTSTAMP:{digits(today)}T000000Z",
    "DTSTART;VALUE=DATE:{digits(first.day)}",
    "DTEND;VALUE=DATE:{digits(last.day + 1)}",
    "SUMMARY:{request.kind.label}{late_start}{early_end}",
    "END:VEVENT",
  ]
  lines.join("\r\n") + "\r\n"
}

fn digits(day: Day) -> Text { "{date_of(day)}".replace("-", "") }
