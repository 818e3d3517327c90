import ./helpers { shoot_after }
import ./shoot { RunError }

// Returns each shot's text for the template, in order of their paths.
fn labels(steps: Str, template: Str, rows: Str) -> Text {
  shots = shoot_after("{steps}\nlet label = \"{template}\"", rows).shots
  shots.map(shot => if shot.slots.last() is some(:text(label)) { label } else { "?" }).join(" ")
}

const afternoon = """
  path,time,camera
  a.cr3,2026-06-20 14:00:00,R5
  a.jpg,2026-06-20 14:00:00,R5
  b.cr3,2026-06-20 14:40:01,R5
  c.nef,2026-06-20 13:20:00,Z6
  """

test "sessions follow the corrected clocks, and a pause has to be longer than the limit" {
  steps = `shift 1h if camera == "Z6"  group session split after 20m`
  expect labels(
    steps,
    `{session.number}.{session.index}/{session.size}@{session.start:%R}`,
    afternoon,
  ) == "1.1/2@14:00 2.1/1@14:40 1.2/2@14:00"
}

test "ties go by frame number, and shots with no time come last" {
  rows = "path,time\n1,\n10,2026-06-20 10:00:00\n9,2026-06-20 10:00:00\n2,9999-12-31 23:59:59"
  expect labels("group all", `{all.index}`, rows) == "4 3 1 2"
  expect labels("\ngroup all split after 1h", "", rows) fails RunError { line: 2, .. }
}

type Camera = left | right
type Second = Int where 0 <= it < 30
type Exposure { camera: Camera, second: Second }

test "sessions and bursts agree with a model that only counts" (exposures: List<Exposure>) {
  var rows = "path,time,camera"
  for frame, each in reverse exposures {
    rows += "\n{frame}.jpg,2026-06-20 10:00:{each.second.zero_pad(2)},{each.camera.name}"
  }

  frames = List.filled_by(exposures.size, frame => frame)
  times = exposures.map(each => each.second + if each.camera == :left { 7 } else { 0 })
  earlier = frames.map(a => frames.filter(b => (times[b], b) < (times[a], a)))
  starts_session = frames.map(a => earlier[a].all(b => times[a] - times[b] > 3))
  starts_burst = frames.map(
    a => earlier[a].all(b => exposures[a].camera != exposures[b].camera or times[a] - times[b] > 1)
  )
  sessions = frames.map(a => (earlier[a] + [a]).count(b => starts_session[b]))
  burst_starts = frames.map(
    a => (earlier[a] + [a])
        .filter(b => starts_burst[b] and exposures[a].camera == exposures[b].camera)
        .max_by(b => earlier[b].size)
      else panic("each camera's first shot starts a burst")
  )
  expected = frames.map(a => {
    burst = 1 + earlier[burst_starts[a]].count(b => starts_burst[b] and sessions[b] == sessions[a])
    index = 1 + earlier[a].count(b => burst_starts[b] == burst_starts[a])
    "{sessions[a]}.{burst}.{index}/{burst_starts.count(start => start == burst_starts[a])}"
  })

  steps = """
    shift 7s if camera == "left"
    group session split after 3s
    group burst in session by camera split after 1s
    """
  expect labels(steps, `{session.number}.{burst.number}.{burst.index}/{burst.size}`, rows)
    == expected.join(" ")
}
