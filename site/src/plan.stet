// All that she has entered. It's the one value that's saved, and that Undo goes back through.
import json { Json }
import ./allowance { Allowance, Earning, Extra }
import ./calendar { Booking, Brush, Calendar, Week, five_day_week }
import ./dates { PlanDay, Span, year_of, year_span }
import ./holidays { Holidays }
import ./outlook { Outlook }

pub data Plan {
  week: Week = five_day_week,
  holidays: Holidays = Holidays {},
  allowance: Allowance,
  extras: List<Extra> = [],
  bookings: Map<PlanDay, Booking> = Map(),
  is_example: Bool = false,
}

pub Plan is Json

pub fn Plan.first_year(self) -> Int { year_of(@allowance.start) }

// A break can run over New Year, so the calendar has a spare year of holidays at each end.
fn Plan.calendar(self, span: Span) -> Calendar {
  holidays = @holidays.by_day(year_of(span.first) - 1, year_of(span.last) + 1)
  Calendar { week: @week, holidays, bookings: @bookings }
}

// The balances from the start until at least a year after `year`.
pub fn Plan.outlook(self, year: Int) -> Outlook {
  // No leave is so far ahead that it's overlooked.
  claim every day, _ in @bookings { day <= result.span.last }
  claim result.span.first == @allowance.start and identical(result.calendar.bookings, @bookings)

  var span = Span { first: @allowance.start, last: year_span(year + 1).last }
  for day, _ in @bookings { span.last = max(span.last, day) }

  Outlook(@calendar(span), @allowance.grants(@extras, year_of(span.last)), span)
}

pub fn Plan.paint(edit self, span: Span, brush: Brush) {
  @bookings = @calendar(span).painted(span, brush).bookings
}

pub fn Plan.fill(edit self, span: Span) { @bookings = @calendar(span).filled(span).bookings }

pub fn Plan.sweep(edit self, span: Span, brush: Brush) {
  @bookings = @calendar(span).swept(span, brush).bookings
}
