// A shot is a file and its companions. It's what a script counts and names.
import ./expressions { Expression, Scope }
import ./file_path { NaturalOrder, name_order }
import ./listing { File }
import ./values { EvaluationError, Value }

// If the shot is pinned, `pin` is the position of its first file that met the condition.
pub data Shot { files: List<File>, slots: List<Value>, pin: Size? = none }

// How many times the shots have this file.
pub spec fn count_in(shots: [Shot], file: File) -> Int {
  shots.sum(shot => shot.files.count_of(file))
}

pub spec fn are_together(shots: [Shot], a: File, b: File) -> Bool {
  any shot in shots { shot.files.has(a) and shot.files.has(b) }
}

pub spec fn have_same_files(a: [Shot], b: [Shot]) -> Bool {
  a.size == b.size and every i in 0..a.size { identical(a[i].files, b[i].files) }
}

pub spec fn have_same_pins(a: [Shot], b: [Shot]) -> Bool {
  a.size == b.size and every i in 0..a.size { a[i].pin == b[i].pin }
}

// The slots start with these, then the time, then the listing's columns. The script's own follow.
table FileVariable {
  path
  folder
  stem
  ext
}

pub const time_slot = FileVariable.all.size
const first_column_slot = time_slot + 1

pub fn is_built_in(name: Str) -> Bool { name == "time" or FileVariable.from_name(name) is not none }

pub spec fn are_folder_and_stem(keys: [Expression]) -> Bool {
  keys is [:variable(first), :variable(second)]
    and first == Int(FileVariable.folder)
    and second == Int(FileVariable.stem)
}

pub fn folder_and_stem() -> List<Expression> {
  claim are_folder_and_stem(result)

  [:variable(Int(FileVariable.folder)), :variable(Int(FileVariable.stem))]
}

// The shot is this file alone, and shows a script its folder and stem.
pub spec fn Shot.is_only(self, file: File) -> Bool {
  identical(@files, [file])
    and @slots.size > time_slot
    and @slots[Int(FileVariable.folder)] is :text(folder)
    and folder == (if file.path.folder() == "" { "." } else { file.path.folder() })
    and @slots[Int(FileVariable.stem)] is :text(stem)
    and stem == file.stem
}

pub fn starting_scope(columns: [Text]) -> Scope {
  var scope = Scope.new()
  for variable in FileVariable.all { scope.declare(variable.name, :text) }
  scope.declare("time", :time)
  for heading in columns { scope.declare_column(heading) }
  scope
}

pub fn Shot.of_file(file: File, columns: [Text]) -> Shot {
  claim result.is_only(file)

  var slots = FileVariable.all.map(variable => variable.value_for(file))
  slots.push(if file.time is some(moment) { :time(moment) } else { :missing("time") })
  for column, cell in file.cells { slots.push(value_in(cell) else :missing(columns[column])) }

  Shot { files: [file], slots }
}

fn value_in(cell: Str) -> Value? {
  if cell.is_blank() { none } else { :text(cell.trim()) }
}

fn FileVariable.value_for(self, file: File) -> Value {
  match self {
    :path => :text(file.path.text)
    :folder => :text(folder_text(file))
    :stem => :text(file.stem)
    :ext => :text(file.extension())
  }
}

// The file's folder, as a script sees it.
pub fn folder_text(file: File) -> Str {
  if file.path.folder().is_empty() { "." } else { file.path.folder() }
}

pub fn Shot.time(self) -> Moment? {
  if @slots[time_slot] is :time(moment) { moment } else { none }
}

pub fn Shot.pinned_name_order(self) -> NaturalOrder? { name_order(@files[try @pin].stem) }

pub fn Shot.evaluate(self, expression: Expression) -> Value {
  expression.evaluate(@slots) catch e { fail @error(e.message) }
}

// Has this file's path, folder, stem and ext, in place of those of the shot's first file.
fn Shot.slots_for(self, file: File) -> List<Value> {
  var slots = copy @slots
  for variable in FileVariable.all { slots[Int(variable)] = variable.value_for(file) }
  slots
}

pub fn Shot.evaluate_for(self, file: File, expression: Expression) -> Value {
  expression.evaluate(@slots_for(file)) catch e { fail @error(e.message) }
}

// Unlike other statements, `keep` and `pin` also see the file's own cells, where they aren't blank.
pub fn Shot.holds_for(self, file: File, condition: Expression) -> Bool {
  var slots = @slots_for(file)
  for column, cell in file.cells {
    if value_in(cell) is some(own) { slots[first_column_slot + column] = own }
  }

  condition.holds(slots) catch e { fail @error(e.message) }
}

pub fn Shot.error(self, message: Str) -> EvaluationError {
  EvaluationError { message: "for \"{@files[0].path.text}\", {message}" }
}

pub fn Shot.missing_error(self, name: Str) -> EvaluationError {
  @error("there's no {name}; give a default with ??, or leave the file alone with `keep if`")
}
