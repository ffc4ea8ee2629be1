// What each half of each day is given to, and what that costs.
import json { Json }
import ./dates { Day, PlanDay, Span, weekday_of }

pub type Half = morning | afternoon

// Every amount of leave is a whole number of half days, so no balance is ever rounded.
pub type Halves = Int

// Only vacation is taken from the balance. The other kinds are painted, counted and requested.
pub table Kind | label: Str | noun: Str {
  vacation     | "Vacation" | "vacation"
  sick         | "Sick"     | "sick leave"
  family       | "Family"   | "family leave"
  unpaid       | "Unpaid"   | "unpaid leave"
}

pub table Part | label: Str  | has_morning: Bool | has_afternoon: Bool {
  whole        | "Whole day" | true              | true
  morning      | "Morning"   | true              | false
  afternoon    | "Afternoon" | false             | true
  neither      | "Off"       | false             | false
}

pub fn Part.halves(self) -> Halves { Int(@has_morning) + Int(@has_afternoon) }

// This doesn't read the table, so that the claims check it too.
pub spec fn covers(part: Part, half: Half) -> Bool {
  match half {
    :morning => part is :whole | :morning
    :afternoon => part is :whole | :afternoon
  }
}

// The part of each weekday that she works, starting with Monday.
pub type Week = [Part; 7]

pub const five_day_week: Week = [:whole, :whole, :whole, :whole, :whole, :neither, :neither]

pub data Holiday { name: Text, part: Part = :whole }

pub spec fn is_free(holidays: Map<Day, Holiday>, day: Day, half: Half) -> Bool {
  holidays.get(day) is some(holiday) and covers(holiday.part, half)
}

// The leave that's painted on one day.
pub data Booking { morning: Kind? = none, afternoon: Kind? = none }

pub Kind is Json
pub Part is Json
pub Booking is Json

// What a morning or an afternoon is given to. `rest` is time outside the working week.
pub type Use = rest | holiday | work | leave(Kind)

pub data Agenda { morning: Use, afternoon: Use }

pub fn Agenda.use_in(self, half: Half) -> Use {
  if half == :morning { @morning } else { @afternoon }
}

pub fn Agenda.count(self, use: Use) -> Halves {
  (if @morning == use { 1 } else { 0 }) + (if @afternoon == use { 1 } else { 0 })
}

pub fn Agenda.is_off(self) -> Bool { @count(:work) == 0 }

// How much of the day is leave of any kind.
pub fn Agenda.leave(self) -> Halves { 2 - @count(:rest) - @count(:holiday) - @count(:work) }

pub data Calendar {
  week: Week = five_day_week,
  holidays: Map<Day, Holiday> = Map(),
  bookings: Map<PlanDay, Booking> = Map(),
}

// The week and the holidays come before a booking, which may have been painted before they changed.
fn use_of(is_in_week: Bool, is_holiday: Bool, booked: Kind?) -> Use {
  if not is_in_week { return :rest }
  if is_holiday { return :holiday }
  if booked is some(kind) { :leave(kind) } else { :work }
}

pub fn Calendar.agenda(self, day: Day) -> Agenda {
  (hours, closed, booking) = (@week[weekday_of(day)], @holiday_part(day), @booking(day))
  Agenda {
    morning: use_of(hours.has_morning, closed.has_morning, booking.morning),
    afternoon: use_of(hours.has_afternoon, closed.has_afternoon, booking.afternoon),
  }
}

fn Calendar.holiday_part(self, day: Day) -> Part { @holidays.get(day)?.part else :neither }

fn Calendar.booking(self, day: Day) -> Booking {
  claim every painted, booking in @bookings { painted != day or result == booking }
  claim result == Booking {} or any painted, _ in @bookings { painted == day }

  plan_day = PlanDay.of(day) else return Booking {}
  @bookings.get(plan_day) else Booking {}
}

// What a day takes from the balance.
pub fn Calendar.cost(self, day: Day) -> Halves {
  // Holidays and nonworking days never use up leave, whatever is painted on them.
  claim result == Int(@is_charged(day, :morning)) + Int(@is_charged(day, :afternoon))

  @agenda(day).count(:leave(:vacation))
}

// A half is charged just if it's in her week, isn't a holiday and is vacation.
spec fn Calendar.is_charged(self, day: Day, half: Half) -> Bool {
  booked = if half == :morning { @booking(day).morning } else { @booking(day).afternoon }
  covers(@week[weekday_of(day)], half) and not is_free(@holidays, day, half) and booked == :vacation
}

// A brush with no kind is an eraser.
pub data Brush { kind: Kind? = :vacation, part: Part = :whole }

// Paint only sticks to working time. The eraser also clears what a newer holiday has covered.
fn Brush.over(self, booking: Booking, agenda: Agenda) -> Booking {
  var painted = booking
  if @part.has_morning and @sticks_to(agenda.morning) { painted.morning = @kind }
  if @part.has_afternoon and @sticks_to(agenda.afternoon) { painted.afternoon = @kind }
  painted
}

fn Brush.sticks_to(self, use: Use) -> Bool { @kind is none or use is :work | :leave(_) }

spec fn Use.under(self, brush: Brush) -> Use {
  if self is :rest | :holiday { return self }
  if brush.kind is some(kind) { :leave(kind) } else { :work }
}

pub spec fn Agenda.under(self, brush: Brush) -> Agenda {
  Agenda {
    morning: if brush.part.has_morning { @morning.under(brush) } else { @morning },
    afternoon: if brush.part.has_afternoon { @afternoon.under(brush) } else { @afternoon },
  }
}

pub fn Calendar.paint(edit self, span: Span, brush: Brush) {
  claim @week == old @week and identical(@holidays, old @holidays)

  // A stroke covers all the working time that the brush passes over.
  claim every day: PlanDay {
    if span.has(day) { @agenda(day) == (old self).agenda(day).under(brush) }
  }

  // A stroke never touches the leave on any other day.
  claim every other: PlanDay {
    span.has(other) or @bookings.get(other) == (old @bookings).get(other)
  }

  // Only the eraser touches the leave that a holiday or a day off has covered.
  claim every day: PlanDay {
    if brush.kind is not none and @agenda(day) == (old self).agenda(day) {
      @booking(day) == (old self).booking(day)
    }
  }

  for day in span.first..=span.last {
    invariant every other: PlanDay {
      @agenda(other)
        == if span.first <= other < day {
          (old self).agenda(other).under(brush)
        } else {
          (old self).agenda(other)
        }
    }

    plan_day = PlanDay.of(day) else continue
    booking = brush.over(@booking(day), @agenda(day))
    if booking == Booking {} {
      _ = @bookings.swap_remove(plan_day)
    } else {
      @bookings[plan_day] = booking
    }
  }
}

pub fn Calendar.painted(self, span: Span, brush: Brush) -> Calendar {
  var calendar = self
  calendar.paint(span, brush)
  calendar
}

// A sweep paints, unless all that it covers is painted that way already, and then it erases. One
// that covers no working time does neither.
pub fn Calendar.swept(self, span: Span, brush: Brush) -> Calendar {
  // Only the eraser can change her leave without her seeing any change.
  claim if brush.kind is not none and every day: PlanDay { result.agenda(day) == @agenda(day) } {
    every day: PlanDay { result.booking(day) == @booking(day) }
  }

  @painted(
    span,
    if @is_painted_already(span, brush) { Brush { ..brush, kind: none } } else { brush },
  )
}

fn Calendar.is_painted_already(self, span: Span, brush: Brush) -> Bool {
  erased = @painted(span, Brush { ..brush, kind: none })
  @painted(span, brush).bookings == @bookings
    and span.days().any(day => erased.agenda(day) != @agenda(day))
}

// Whether this is `before` with all the working time in `span` taken as vacation, and with nothing
// else changed. Days that a plan can't mention stay as they were.
pub spec fn Calendar.is_filled(self, before: Calendar, span: Span) -> Bool {
  @week == before.week and identical(@holidays, before.holidays) and every day: PlanDay {
    @agenda(day) == if span.has(day) { before.agenda(day).taken_off() } else { before.agenda(day) }
  }
}

pub spec fn Agenda.taken_off(self) -> Agenda {
  Agenda {
    morning: if @morning == :work { :leave(:vacation) } else { @morning },
    afternoon: if @afternoon == :work { :leave(:vacation) } else { @afternoon },
  }
}

// Takes all the working time in `span` as vacation, and leaves any other leave as it is.
pub fn Calendar.filled(self, span: Span) -> Calendar {
  claim result.is_filled(self, span)
  claim every other: PlanDay {
    span.has(other) or result.bookings.get(other) == @bookings.get(other)
  }

  var calendar = self
  for day in span.first..=span.last {
    invariant every other: PlanDay {
      calendar.agenda(other)
        == if span.first <= other < day { @agenda(other).taken_off() } else { @agenda(other) }
    }

    (agenda, one_day) = (@agenda(day), Span.between(day, day))
    if agenda.morning == :work { calendar.paint(one_day, Brush { part: :morning }) }
    if agenda.afternoon == :work { calendar.paint(one_day, Brush { part: :afternoon }) }
  }

  calendar
}

pub fn Calendar.total(self, span: Span, amount: fn(Agenda) -> Int) -> Int {
  var total = 0
  for day in span.first..=span.last { total += amount(@agenda(day)) }
  total
}
