// Reads an animation as a browser would.
import ./geometry { Time }
import ./motion { lead_in }

pub fn numbers(text: Str, separator: Ascii) -> List<F64> {
  text.split(separator).map(word => word.to_float() else panic("it's a number"))
}

pub fn attribute(element: Str, name: Str) -> Text {
  (_, some(rest)) = element.cut_text(" {name}='") else panic("it has the attribute")
  rest.cut('\'').0
}

// Where a browser would show the element, in pixels, by the SVG standard's rules.
pub fn shown_at(element: Str, time: Time) -> (F64, F64) {
  duration = attribute(element, "dur").trim_suffix("ms").to_float() else panic("it's a number")
  times = numbers(attribute(element, "keyTimes"), ';')
  values = attribute(element, "values").split(';').map(value => numbers(value, ','))
  splines = attribute(element, "keySplines").split(';').map(curve => numbers(curve, ' '))
  if not (times.is_sorted() and times.size == values.size == splines.size + 1) {
    panic("a browser would ignore this animation")
  }

  now = F64(lead_in + time) / duration
  at = times.find_last_where(key => key <= now) else panic("the first is 0")
  share = (now - times[at]) / (times[at + 1] - times[at])
  var low = 0.0, high = 1.0
  for _ in 0..40 {
    middle = (low + high) / 2.0
    if bezier(splines[at][0], splines[at][2], middle) < share {
      low = middle
    } else {
      high = middle
    }
  }

  done = bezier(splines[at][1], splines[at][3], low)
  (from, to) = (values[at], values[at + 1])
  (from[0] + (to[0] - from[0]) * done, from[1] + (to[1] - from[1]) * done)
}

fn bezier(a: F64, b: F64, t: F64) -> F64 {
  3.0 * (1.0 - t) * (1.0 - t) * t * a + 3.0 * (1.0 - t) * t * t * b + t * t * t
}
