# The Nikon was still on winter time. The Fuji showed 12:02:13 at noon.
shift 1h if camera == "Nikon Z6"
shift 2026-06-20 12:00:00 - 2026-06-20 12:02:13 if matches(camera, "fuji*")

companions by folder, stem
keep if missing(time)

group session split after 20m
group burst in session by camera split after 1s

let part = if session.number == 1 then "ceremony" else "party"
let frame = if burst.size > 1 then letters(burst.index) else ""

into "{session.start:%Y-%m-%d}/{part}"
name "{part}-{burst.number:3}{frame}"
fallback "{name}-{slug(camera)}"
fallback "{name}-{attempt}"
