// Reads the listing: a CSV file with a row for each file of the shoot.
import csv
import unicode
import ./camera_time { is_unset, read_time }
import ./file_path { FilePath, covers, key_of, natural_order }

// A file's name is its stem and then its suffix, which a rename keeps, unless the script respells
// it.
pub data File { path: FilePath, stem: Text, suffix: Text, time: Moment?, cells: List<Text> }

// The last extension, in lower case and without its dot.
pub fn File.extension(self) -> Text { unicode.lower(@suffix.cut_last('.').1 else "") }

// The files are in order of their paths, so nothing depends on the order of the rows.
pub type Listing { pub readonly columns: List<Text>, pub readonly files: List<File> }
  claim @files.all_distinct(file => file.path.key)
  claim every file in @files { file.path.has_name(file.stem, file.suffix) }
  claim every a in @files {
    every b in @files { not a.path.is_inside(b.path) }
  }

pub data ListingError { line: Int, message: Text }

type Row { line: Int, path: FilePath, time: Moment?, cells: List<Text> }

// The first that the listing has is used. The longer ones are ExifTool's.
const path_headings = ["path", "sourcefile"]
const time_headings = ["time", "subsecdatetimeoriginal", "datetimeoriginal"]

pub fn read_listing(text: Str) -> Listing {
  (columns, rows) = read_rows(text) catch csv.ParseError(e) {
    fail ListingError { line: e.line, message: "{e.kind.message()}" }
  }

  refuse_colliding_rows(rows)
  names = Set.of(rows.map(row => key_of(row.path.name())))
  var files = rows.map(row => (natural_order(row.path.key), row.file(names)))
  prove files.all_distinct(entry => entry.1.path.key)
  spec unsorted = files
  files.sort_with((a, b) => a.0 < b.0)
  proof permutation_distinct(files, unsorted, entry => entry.1.path.key)
  Listing { columns, files: files.map(((_, file)) => file) }
}

fn read_rows(text: Str) -> (List<Text>, List<Row>) {
  var reader = csv.named_reader(text, ',')
  reader.rename_columns(unicode.name_key)
  path_column = path_headings.filter_map(heading => reader.names.find(heading)).first()
    else fail ListingError { line: 1, message: "no column is called path" }
  time_columns = time_headings.filter_map(heading => reader.names.find(heading))

  var rows = List<Row>()
  while reader.next() {
    line = reader.line
    path = path_in(reader.row[path_column], line)
    time = first_time_in(time_columns.map(column => reader.row[column].trim()), line)
    rows.push(Row { line, path, time, cells: reader.row })
  }

  (reader.names, rows)
}

fn path_in(cell: Str, line: Int) -> FilePath {
  FilePath.read(cell.trim_prefix("./")) else {
    message = "\"{cell}\" isn't a plain path below the shoot's folder, such as card1/IMG_1.CR3"
    fail ListingError { line, message }
  }
}

fn first_time_in(cells: [Str], line: Int) -> Moment? {
  cell = try cells.first_where(cell => not is_unset(cell))
  read_time(cell)
    else fail ListingError { line, message: "\"{cell}\" isn't a time such as 2026-06-20 14:03:22" }
}

fn refuse_colliding_rows(rows: [Row]) {
  claim if succeeds { rows.all_distinct(row => row.path.key) }
  claim if succeeds {
    every a in rows {
      every b in rows { not a.path.is_inside(b.path) }
    }
  }

  folders = Set.of(rows.flat_map(row => row.path.folder_keys()))
  prove every row in rows { covers(folders, row.path.folder()) }
  var lines = Map<Text, Int>()
  for row in rows {
    if lines.put(row.path.key, row.line) is some(earlier) {
      message = "\"{row.path.text}\" is also on line {earlier}, if case is ignored"
      fail ListingError { line: row.line, message }
    }

    if folders.has(row.path.key) {
      message = "\"{row.path.text}\" is a folder, and only files can be listed"
      fail ListingError { line: row.line, message }
    }
  }
}

// A sidecar may be named after the whole of another file, as IMG_1.CR3.xmp is, and then it has that
// file's stem.
fn Row.file(self, listed_names: Set<Text>) -> File {
  claim result.path == @path and @path.has_name(result.stem, result.suffix)

  name = @path.name()
  var stem = without_extension(name) else name
  while listed_names.has(key_of(stem)) { stem = without_extension(stem) else break }

  File { path: @path, stem, suffix: name[stem.size..], time: @time, cells: @cells }
}

fn without_extension(name: Str) -> Str? {
  dot = try name.find_last('.')
  if dot == 0 { none } else { name[..dot] }
}
