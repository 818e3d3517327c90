// What a camera's clock showed. It has no zone, so it's kept as if it were UTC.
import time

// Reads 2026-06-20 14:03:22, with an optional fraction. The date may have colons, as in Exif, and a
// T may follow it. A zone at the end has to be valid, but doesn't change the reading.
pub fn read_time(text: Str) -> Moment? {
  date = (try text.slice(0, 10)).replace(":", "-")
  if (try text.get(10)) is not ' ' | 'T' { return none }
  rest = text[11..]
  zone_start = rest.find_in(ascii_set("Z+-")) else rest.size
  if zone_start < rest.size and time.parse("{date}T{rest}") is none { return none }
  time.parse("{date}T{rest[..zone_start]}Z")
}

// Exif has spaces between the colons if the time is unknown, or zeros if the clock was never set. A
// fraction or a zone may follow the zeros.
pub fn is_unset(text: Str) -> Bool {
  if text.bytes.all(byte => byte is ' ' | ':') { return true }
  rest = (text.strip_prefix("0000:00:00") else text.strip_prefix("0000-00-00")) else return false
  read_time("1970-01-01{rest}") is some(moment) and moment.seconds() == 0
}

test "a time is read as the camera's clock showed it" {
  text = each(
    "2026-06-20 14:03:22.5",
    "2026:06:20 14:03:22.50",
    "2026-06-20T14:03:22.500Z",
    "2026:06:20 14:03:22.5-07:00",
  )
  expect read_time(text) == Moment.from_ms(1_781_964_202_500)
}

test "anything else is refused" {
  text =
    each("", "2026-06-20", "2026-02-30 10:00:00", "2026-06-20 24:00:00", "2026-06-20 10:00:00-x")
  expect read_time(text) is none
}
