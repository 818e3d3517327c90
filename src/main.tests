// These tests run the real main on a simulated machine, to see how it prints, fails and saves.
// Those in commands/ use the same helpers, and have a file for each part of the language.
import server/scenarios {
  CommandResult, check_all_or_nothing, check_concurrent, read_file, run_command, start_command,
  write_file,
}

const wedding_script: Str = embed "../example/wedding.shoot"
const wedding_listing: Str = embed "../example/wedding.csv"
const numbering = `group all  name "{all.index}"`

// Plays the scene on a machine that has these as the files "script" and "list".
pub fn with_inputs(script: Str, listing: Str, scene: fn()) {
  scenarios.run(main, autostart: false, files: [("script", script), ("list", listing)], scene)
}

// The command succeeds, and prints exactly this.
pub fn expect_output(command: Str, stdout: Str, stderr: Str, input: [u8] = []) {
  expect run_command(command, input: input) == CommandResult { stdout, stderr }
}

pub fn refused(exit_code: u8, message: Str) -> CommandResult {
  CommandResult { exit_code, stderr: "shootname: {message}\n" }
}

// The later photo has the lower number, so numbering them by time swaps their names.
fn with_swap(scene: fn()) {
  listing = "path,time\n1.jpg,2026-06-20 11:00:00\n2.jpg,2026-06-20 10:00:00\n"
  with_inputs(numbering, listing, scene)
}

test "the plan is printed with its reverse" with scenarios {
  stdout = """
    Plan:
    1  2.jpg            ->  shootname-1.tmp
    2  1.jpg            ->  2.jpg
    3  shootname-1.tmp  ->  1.jpg

    Reverse:
    1  1.jpg            ->  shootname-1.tmp
    2  2.jpg            ->  1.jpg
    3  shootname-1.tmp  ->  2.jpg

    """
  stderr = "The plan renames 2 of 2 files in 3 moves.\n"
  with_swap(() => expect_output("script list", stdout, stderr))
}

test "a temporary name passes over one that a kept file has" with scenarios {
  script = """
    keep if ext == "tmp"
    group all
    name "\{all.index}"
    """
  listing = """
    path,time
    1.jpg,2026-06-20 12:02:00
    2.jpg,2026-06-20 12:00:00
    3.jpg,2026-06-20 12:01:00
    shootname-1.tmp,
    """
  stdout = """
    Plan:
    1  3.jpg            ->  shootname-2.tmp
    2  1.jpg            ->  3.jpg
    3  2.jpg            ->  1.jpg
    4  shootname-2.tmp  ->  2.jpg

    Reverse:
    1  2.jpg            ->  shootname-2.tmp
    2  1.jpg            ->  2.jpg
    3  3.jpg            ->  1.jpg
    4  shootname-2.tmp  ->  3.jpg

    """
  stderr = "The plan renames 3 of 4 files in 4 moves.\n"
  with_inputs(script, listing, () => expect_output("script list", stdout, stderr))
}

test "the example wedding" with scenarios {
  stdout = """
    Time                     Old name                New name                                  Rule
    2026-06-20 13:58:10      canon/IMG_0412.CR3      2026-06-20/ceremony/ceremony-001.CR3      line 15
    2026-06-20 13:58:10      canon/IMG_0412.CR3.xmp  2026-06-20/ceremony/ceremony-001.CR3.xmp  line 15
    2026-06-20 13:58:10      canon/IMG_0412.JPG      2026-06-20/ceremony/ceremony-001.JPG      line 15
    2026-06-20 14:05:30      nikon/DSC_7001.NEF      2026-06-20/ceremony/ceremony-002.NEF      line 15
    2026-06-20 14:10:00.100  canon/IMG_0413.CR3      2026-06-20/ceremony/ceremony-003a.CR3     line 15
    2026-06-20 14:10:00.200  fuji/DSCF0088.RAF       2026-06-20/ceremony/ceremony-004.RAF      line 15
    2026-06-20 14:10:00.400  canon/IMG_0414.CR3      2026-06-20/ceremony/ceremony-003b.CR3     line 15
    2026-06-20 18:28:47      fuji/DSCF0089.RAF       2026-06-20/party/party-001.RAF            line 15
    2026-06-20 18:30:00      nikon/DSC_7002.NEF      2026-06-20/party/party-002.NEF            line 15
    -                        shot list.txt           shot list.txt                             kept

    """
  stderr = "The plan renames 9 of 10 files in 9 moves.\n"
  with_inputs(wedding_script, "", () => {
    expect_output("script - --names", stdout, stderr, input: wedding_listing)
  })
}

test "an empty shoot has an empty plan" with scenarios {
  stdout = "Plan:\n\nReverse:\n"
  stderr = "The plan renames 0 of 0 files in 0 moves.\n"
  with_inputs(numbering, "path\n", () => expect_output("script list", stdout, stderr))
}

test "a reader that goes away ends the tool with 141" with scenarios {
  with_inputs(numbering, "path\na.jpg\n", () => {
    process = start_command("script list")
    process.close_output()
    expect process.wait_for_exit(1m) == 141
  })
}

test "a failure says where it is, and prints no plan" with scenarios {
  listing = "path,time\n1.jpg,2026-06-20 11:00:00\n2.jpg,2026-06-20 10:00:00\n"
  with_inputs(numbering, listing, () => {
    expect run_command("script nothing") == refused(2, `"nothing": no such file or folder`)
    expect run_command("script -", input: [0xff]) == refused(2, "-: this isn't UTF-8 text")
    expect run_command("script -", input: "file\na") == refused(1, "-:1: no column is called path")
    write_file("script", "\nname 7")
    expect run_command("script list")
      == refused(1, "script:2:6: expected text, but this is a number")
    write_file("script", `name ""`)
    expect run_command("script list") == refused(1, `script:1: for "2.jpg", "" can't be a name`)
  })
}

// Changes one byte of the script or the listing, or truncates it there.
test "damaged input causes no panic" (is_script: Bool, position: u16, new_byte: u8?) {
  var source = copy wedding_script.bytes, rows = copy wedding_listing.bytes
  edit damaged = if is_script { source } else { rows }
  index = Int(position) % damaged.size
  if new_byte is some(byte) { damaged[index] = byte } else { damaged.truncate(index) }

  listing = read_listing(rows.utf8_lossy()) catch _ { return }
  _ = work_out(parse_script(source.utf8_lossy(), listing.columns), listing) catch _ { return }
}

test "both plans are saved, and an earlier plan is never replaced" with scenarios {
  with_swap(() => {
    expect_output("script list --out plan", "", "The plan renames 2 of 2 files in 3 moves.\n")
    expect run_command("script - --out plan", input: "path\nother").exit_code == 3
    expect read_file("plan/rename.csv")
      == "from,to\n2.jpg,shootname-1.tmp\n1.jpg,2.jpg\nshootname-1.tmp,1.jpg\n"
    expect read_file("plan/undo.csv")
      == "from,to\n1.jpg,shootname-1.tmp\n2.jpg,1.jpg\nshootname-1.tmp,2.jpg\n"
  })
}

fn saved_plan() -> List<Text?> {
  ["rename.sh", "undo.sh", "rename.csv", "undo.csv"].map(name => read_file("plan/{name}"))
}

test "a plan has four files, which another script's plan leaves unchanged" with scenarios {
  listing = "path,time\na.jpg,2026-06-20 12:01:00\nb.jpg,2026-06-20 12:00:00\n"
  with_inputs(`group all  name "s-{all.index}"`, listing, () => {
    expect_output("script list --out plan", "", "The plan renames 2 of 2 files in 2 moves.\n")
    first = saved_plan()
    expect first.all(text => text is not none)

    write_file("script", `group all  name "t-{all.index}"`)
    second = run_command("script list --out plan")
    expect (second.exit_code, second.stdout) == (3, "")
    expect second.stderr.starts_with("shootname: can't save plan: ")
    expect saved_plan() == first
  })
}

test "whatever fails, no plan is saved without its reverse" with scenarios {
  with_swap(() => check_all_or_nothing("script list --out plan"))
}

test "two runs that save to one folder don't mix their plans" with scenarios {
  with_swap(() => {
    write_file("other", "path\na.jpg")
    check_concurrent("script list --out plan", "script other --out plan", busy: ["busy"])
  })
}
