// A slow model of the whole job, for shoots and scripts that are drawn from a few parts. It's
// written from LANGUAGE.md and NOTES.md, and calls none of the program's code.
import ./helpers { is_inside, plain }

// There are few of each, so that names often collide, swap, are a folder's too, or differ only in
// case or in how an accent is encoded. Some are hidden.
const folders = [
  "",
  "x/",
  "X/",
  "y/",
  "x/1/",
  "1.jpg/",
  "é/",
  "E\u{301}/",
  "shootname-1.tmp/",
  "z/.z/",
]

const stems = ["._1", "1", "2", "x", "X", "x-2", ".x", "é", "E\u{301}", "ß", "SS", "shootname-2"]
const suffixes = [".jpg", ".CR3", ".CR3.xmp", ".xmp", ".JPG", "", ".tmp"]

pub table Companions | source: Str {
  by_default         | ""
  by_path            | "companions by path"
  by_stem            | "companions by stem"
  by_camera          | "companions by folder, stem  companions by camera, stem split after 1s"
}

pub table Pin | source: Str {
  nothing     | ""
  raw         | `pin if ext == "cr3"`
  sidecar     | `pin if ext == "xmp"`
  top         | `pin if folder == "."`
}

pub table Into | source: Str {
  unchanged    | ""
  top          | `into "."`
  nested       | `into "X/1"`
  hidden       | `into ".x"`
  by_type      | `into if ext == "jpg" then "É" else folder`
}

pub table Respelling | source: Str {
  as_listed          | ""
  of_case            | `extension "jpg"  extension "XMP"`
  of_raw             | `extension "Raw" for "nef", "cr3"`
  merging            | `extension "jpg" for "Cr3"`
  to_temporary       | `extension "tmp" for "jpg"`
}

pub table Name | source: Str {
  counted      | `name "{all.index}"`
  backward     | `name "{all.size + 1 - all.index}"`
  constant     | `name "x"`
  with_dot     | `name if all.index == 1 then "1.jpg" else "1"`
  capitals     | `name upper(stem)`
}

// One file, or with `has_sidecar` two.
pub data Sample { folder: u8, stem: u8, suffix: u8, second: u8, is_late: Bool, has_sidecar: Bool }

pub data Job {
  samples: List<Sample>,
  companions: Companions,
  pin: Pin,
  into: Into,
  respelling: Respelling,
  name: Name,
}

pub fn Job.source(self) -> Text {
  """
    shift -2s if camera == "late"
    {@companions.source}
    {@pin.source}
    keep if ext == "tmp" and folder == "."
    group all
    {@into.source}
    {@respelling.source}
    {@name.source}
    fallback "\{name}-\{attempt}"
    """
}

// A sidecar has no `second`, and its row has no camera.
pub data Photo { folder: Text, stem: Text, suffix: Text, second: Int?, is_late: Bool }

pub fn Photo.path(self) -> Text { "{@folder}{@stem}{@suffix}" }

fn Photo.is_hidden(self) -> Bool { @stem[0] == '.' }

pub fn Photo.row(self) -> Text {
  second = @second else return "{@path()},,"
  "{@path()},2026-06-20 10:00:0{second},{if @is_late { "late" } else { "right" }}"
}

fn pick(choices: [Str], number: u8) -> Text { choices[number % choices.size] }

// Returns the files that one disk could hold, in the order that they were drawn.
pub fn Job.photos(self) -> List<Photo> {
  var photos = List<Photo>()
  for sample in @samples {
    own = pick(suffixes, sample.suffix)
    sidecar: Text = if own == ".CR3" { ".CR3.xmp" } else { ".xmp" }
    for suffix in if sample.has_sidecar { [own, sidecar][..] } else { [own][..] } {
      photo = Photo {
        folder: pick(folders, sample.folder),
        stem: pick(stems, sample.stem),
        suffix,
        second: if suffix.ends_with(".xmp") { none } else { Int(sample.second % 5) },
        is_late: sample.is_late,
      }

      if photos.all(other => can_coexist(other.path(), photo.path())) { photos.push(photo) }
    }
  }

  // Without its raw file, a.CR3.xmp has the stem a.CR3.
  names = photos.map(photo => plain(photo.stem + photo.suffix))
  for edit photo in photos {
    if photo.suffix == ".CR3.xmp" and not names.has(plain("{photo.stem}.CR3")) {
      photo = Photo { ..photo, stem: "{photo.stem}.CR3", suffix: ".xmp" }
    }
  }

  photos
}

fn can_coexist(a: Str, b: Str) -> Bool {
  plain(a) != plain(b) and not is_inside(a, b) and not is_inside(b, a)
}

// The first photo gives the family its values.
data Family { photos: List<Photo> }

fn Family.time(self) -> Int? {
  (try @photos[0].second) - if @photos[0].is_late { 2 } else { 0 }
}

fn Family.first_path(self) -> Text { @photos.map(photo => plain(photo.path())).sorted()[0] }

fn share_stem(a: Family, b: Family) -> Bool { plain(a.photos[0].stem) == plain(b.photos[0].stem) }

fn share_folder_and_stem(a: Family, b: Family) -> Bool {
  share_stem(a, b) and plain(a.photos[0].folder) == plain(b.photos[0].folder)
}

fn share_camera_and_stem(a: Family, b: Family) -> Bool {
  (some(first), some(second)) = (a.time(), b.time()) else return false
  share_stem(a, b) and a.photos[0].is_late == b.photos[0].is_late and (first - second).abs() <= 1
}

// Joins the families that are linked, directly or through others.
fn joined(families: [Family], are_linked: fn(Family, Family) -> Bool) -> List<Family> {
  var clusters = List<List<Family>>()
  for family in families {
    near = clusters.filter(cluster => cluster.any(other => are_linked(family, other)))
    clusters.retain(cluster => not near.has(cluster))
    clusters.push(near.flat_map(cluster => cluster) + [family])
  }

  clusters.map(cluster => Family {
    photos: cluster
      .sorted_by(family => (family.time() is none, family.first_path()))
      .flat_map(family => family.photos),
  })
}

fn Job.families(self) -> List<Family> {
  single = @photos().filter(photo => not photo.is_hidden()).map(photo => Family { photos: [photo] })
  match @companions {
    :by_default => joined(single, share_folder_and_stem)
    :by_path => single
    :by_stem => joined(single, share_stem)
    :by_camera => joined(joined(single, share_folder_and_stem), share_camera_and_stem)
  }
}

fn Family.is_kept(self) -> Bool {
  @photos.any(photo => photo.suffix == ".tmp" and photo.folder == "")
}

fn Job.pinned_name(self, shot: Family) -> Text? {
  first = try shot.photos.first_where(photo => match @pin {
    :nothing => false
    :raw => photo.suffix == ".CR3"
    :sidecar => photo.suffix.ends_with(".xmp")
    :top => photo.folder == ""
  })

  plain(first.stem)
}

fn Job.pins(self, shot: Family) -> Bool { @pinned_name(shot) is not none }

fn Job.folder_for(self, photo: Photo) -> Text {
  match @into {
    :unchanged => photo.folder
    :top => ""
    :nested => "X/1/"
    :hidden => ".x/"
    :by_type => if plain(photo.suffix) == ".jpg" { "É/" } else { photo.folder }
  }
}

fn Job.suffix_for(self, photo: Photo) -> Text {
  suffix = photo.suffix
  match @respelling {
    :as_listed => suffix
    :of_case => suffix.replace(".JPG", ".jpg").replace(".xmp", ".XMP")
    :of_raw => suffix.replace(".CR3", ".Raw")
    :merging => suffix.replace(".JPG", ".jpg").replace(".CR3", ".jpg")
    :to_temporary => suffix.replace(".JPG", ".tmp").replace(".jpg", ".tmp")
  }
}

fn Job.name_for(self, shot: Family, index: Int, size: Int) -> Text {
  match @name {
    :counted => "{index}"
    :backward => "{size + 1 - index}"
    :constant => "x"
    :with_dot => if index == 1 { "1.jpg" } else { "1" }
    :capitals => shot.photos[0].stem.upper_ascii().replace("é", "É").replace("ß", "SS")
  }
}

fn Job.renamed(self, shot: Family, base: Str) -> List<Photo> {
  shot.photos.map(photo => Photo {
    ..photo,
    folder: @folder_for(photo),
    stem: base,
    suffix: @suffix_for(photo),
  })
}

fn Photo.names(self) -> List<Text> { [plain(@path()), plain(@folder + @stem)] }

pub type Outcome = renamed(new_paths: Map<Text, Text>) | twins | file_as_folder

pub fn Job.outcome(self) -> Outcome {
  families = @families()
  shots = families
    .filter(family => not family.is_kept())
    .sorted_by(shot => (not @pins(shot), @pinned_name(shot) else "", shot.first_path()))
    .sorted_by(shot => (shot.time() is none, shot.time() else 0))
  moving = shots.filter(shot => not @pins(shot))
  for shot in moving {
    paths = @renamed(shot, "any").map(photo => plain(photo.path()))
    if Set.of(paths).size < paths.size { return :twins }
  }

  // Between them, these are inside every folder that there will be.
  markers = @photos().map(photo => photo.path())
    + moving.flat_map(shot => @renamed(shot, "any")).map(photo => photo.path())
  if @photos().any(photo => markers.any(marker => is_inside(marker, photo.path()))) {
    return :file_as_folder
  }

  var settled = @photos().filter(photo => photo.is_hidden())
    + families.filter(family => family.is_kept() or @pins(family)).flat_map(family => family.photos)
  var new_paths = Map.of(settled, photo => (photo.path(), photo.path()))
  var attempts = Map<(Text, List<Text>), Int>()
  for is_fallback in [false, true] {
    for index, shot in shots {
      wanted = @name_for(shot, index + 1, shots.size)
      into = Set.of(shot.photos.map(photo => plain(@folder_for(photo)))).keys().sorted()
      edit attempt = attempts.get_or_insert((plain(wanted), into), 1)
      while not new_paths.has(shot.photos[0].path()) {
        if is_fallback { attempt += 1 }
        photos = @renamed(shot, if is_fallback { "{wanted}-{attempt}" } else { wanted })
        if photos.all(photo => is_free(photo, settled, markers)) {
          for at, photo in photos { new_paths[shot.photos[at].path()] = photo.path() }
          settled.extend(photos)
        }

        if not is_fallback { break }
      }
    }
  }

  :renamed(new_paths)
}

fn is_free(photo: Photo, settled: [Photo], markers: [Text]) -> Bool {
  not markers.any(marker => is_inside(marker, photo.path()))
    and not settled.any(other => other.names().any(name => photo.names().has(name)))
}
