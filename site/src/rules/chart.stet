// The outlines of the timeline, as SVG paths. One unit across is a minute from the window's start.
import ./ledger { Step }
import ./minutes { Minute, Span, day, hour }

pub fn percent_along(window: Span, minute: Minute) -> F64 {
  F64(minute - window.from) * 100.0 / F64(window.length())
}

// A box, one unit high, for the part of each span that's in the window.
pub fn boxes(window: Span, spans: [Span]) -> Text {
  var path = ""
  for span in spans {
    (left, right) =
      (max(span.from, window.from) - window.from, min(span.until, window.until) - window.from)
    if left < right { path.add("M{left} 0H{right}V1H{left}Z") }
  }

  path
}

pub fn ticks(window: Span, minutes: [Minute]) -> Text {
  minutes.filter(minute => window.has(minute)).map(minute => "M{minute - window.from} 0V1").join("")
}

// The area under the count of the first `member_count` members' failures, one unit up for each.
// The count drops to zero at the end of each stretch, since the next one starts afresh.
pub fn count_area(window: Span, stretches: [Span], ledger: [Step], member_count: Size) -> Text {
  var path = "", next = 0
  for stretch in stretches {
    while ledger.get(next) is some(step) and step.at < stretch.until {
      next += 1
      until = min(ledger.get(next)?.at else stretch.until, stretch.until)
      (left, right) =
        (max(step.at, window.from) - window.from, min(until, window.until) - window.from)
      height = step.counts[..member_count].sum()
      if left < right and height > 0 { path.add("M{left} 0V-{height}H{right}V0Z") }
    }
  }

  path
}

// The time between the axis's labels, so that there are at most eight.
pub fn axis_step(window: Span) -> Int {
  [30, hour, 3 * hour].first_where(step => window.length() <= 8 * step)
    else (window.length().ceil_div(8 * day) * day)
}

pub fn axis_marks(window: Span) -> List<Minute> {
  step = axis_step(window)
  List.filled_by(window.length().ceil_div(step), i => window.from + i * step)
}
