import ./camera_time { read_time }
import ./helpers { shoot_after }
import ./shoot { RunError }

fn families(steps: Str, rows: Str) -> Text {
  shots = shoot_after(steps, rows).shots
  shots.map(shot => shot.files.map(file => file.path.text).join("+")).join(" ")
}

const two_cameras = """
  path,time,camera
  jpeg/1.jpg,2026-06-20 10:00:01,R5
  raw/1.cr3,2026-06-20 10:00:00,R5
  raw/1.xmp,,
  second/1.nef,2026-06-20 11:00:00,Z6
  """

test "unless the script says otherwise, companions share a folder and a stem" {
  expect families("", "path\na/x.CR3\na/X.jpg\na/x.CR3.xmp\nb/x.jpg\na/y.jpg")
    == "a/x.CR3+a/X.jpg+a/x.CR3.xmp a/y.jpg b/x.jpg"
}

test "a second statement joins shots further, and a sidecar comes along" {
  expect families("companions by folder, stem  companions by camera, stem", two_cameras)
    == "jpeg/1.jpg+raw/1.cr3+raw/1.xmp second/1.nef"
}

test "a missing key joins nothing" {
  expect families("companions by camera", "path,camera\na,\nb,") == "a b"
}

test "a pause tells apart two shots with one frame number" {
  expect families("companions by folder, stem  companions by stem split after 1s", two_cameras)
    == "jpeg/1.jpg+raw/1.cr3+raw/1.xmp second/1.nef"
}

test "a file with no time joins the only shot that it can, and is never guessed at" {
  expect families("companions by stem split after 1h", two_cameras)
    == "jpeg/1.jpg+raw/1.cr3+second/1.nef+raw/1.xmp"
  expect families("companions by stem split after 1s", two_cameras) fails RunError { line: 1, .. }
}

test "keeping one file keeps its companions" {
  expect families(`keep if ext == "xmp"`, two_cameras) == "jpeg/1.jpg second/1.nef"
}

test "a sidecar has the time of its companions" {
  expect families("keep if missing(time)", "path,time\n1.aae,\n1.heic,2026-06-20 10:00:00\n2.aae,")
    == "1.heic+1.aae"
}

test "a photo's corrected time wins over its sidecar's own" {
  rows = "path,time,camera\na.dop,2026-06-20 10:00:00,\na.nef,2026-06-20 10:00:00,Z6"
  shoot = shoot_after(`shift 1h if camera == "Z6"  companions by stem`, rows)
  expect shoot.shots.map(shot => shot.time()) == [read_time("2026-06-20 11:00:00")]
}
