// Groups the painted leave into the requests that she'd make for it.
import ./calendar { Calendar, Half, Halves, Kind, Use }
import ./dates { Day, Span }

// One day's morning or afternoon.
pub data Slot { day: Day, half: Half }

// A run of one kind of leave, which only weekends and holidays interrupt. `back` is when she's next
// at work.
pub data Request { kind: Kind, first: Slot, last: Slot, amount: Halves, back: Slot? = none }

pub fn Request.span(self) -> Span { Span { first: @first.day, last: @last.day } }

fn Slot.next(self) -> Slot {
  match @half {
    :morning => Slot { day: @day, half: :afternoon }
    :afternoon => Slot { day: @day + 1, half: :morning }
  }
}

fn use_of(calendar: Calendar, slot: Slot) -> Use { calendar.agenda(slot.day).use_in(slot.half) }

// This gives up after ten years, since holidays could leave her no work to come back to.
fn first_after(calendar: Calendar, slot: Slot, is_wanted: fn(Use) -> Bool) -> Slot? {
  var later = slot.next()
  while not is_wanted(use_of(calendar, later)) {
    if later.day > slot.day + 3660 { return none }
    later = later.next()
  }

  later
}

fn all_requests(calendar: Calendar) -> List<Request> {
  var found = List<Request>()
  for day in calendar.bookings.keys().sorted() {
    for half in Half.all {
      slot = Slot { day, half }
      :leave(kind) = use_of(calendar, slot) else continue
      if edit found.last() is some(open)
          and open.kind == kind
          and first_after(calendar, open.last, use => use is :work | :leave(_)) == slot {
        open.last = slot
        open.amount += 1
      } else {
        found.push(Request { kind, first: slot, last: slot, amount: 1 })
      }
    }
  }

  found
}

// The requests that touch `span`. One that runs into another year is given whole.
pub fn during(calendar: Calendar, span: Span) -> List<Request> {
  all_requests(calendar).filter(request => request.span().overlaps(span)).map(request => Request {
    ..request,
    back: first_after(calendar, request.last, use => use == :work),
  })
}
