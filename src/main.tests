// The helpers of the tests in scenes/, which run the real main on a simulated machine. Each subject
// has a file there, which starts with any helpers that are its alone.
import io
import server/scenarios {
  CommandResult, HostProcess, main_host, read_file, remove_file, run_command, start_command, wait,
  write_file,
}
import ./samples { base, bracket, dxf_of, lid_with_hole_at, plate, tray_with_hole_at }

// Setting a scene.

pub fn on_machine(scene: fn()) { scenarios.run(main, autostart: false, scene) }

// A shop that knows a lid and a bracket, with two jobs for the lid and one for the bracket.
pub fn in_shop(scene: fn()) {
  on_machine(() => {
    export("lid", plate)
    export("bracket", bracket)
    for (job, part) in [("a", "lid"), ("b", "bracket"), ("c", "lid")] { enqueue(job, part) }
    expect run_command("check shop") == CommandResult { stdout: "bracket is new\nlid is new\n" }
    scene()
  })
}

// Makes a pass for each list of exports, and leaves those of the last in place.
pub fn after_passes(passes: [List<(Str, Text)>], scene: fn()) {
  on_machine(() => {
    for i, files in passes {
      if i > 0 {
        for (name, _) in passes[i - 1] { unexport(name) }
      }

      for (name, text) in files { export(name, text) }
      expect run_command("check shop").exit_code == 0
    }

    scene()
  })
}

// A shop with a lid, whose base went in an earlier pass and whose tray has just gone.
pub fn after_order(scene: fn()) {
  in_use: List<(Str, Text)> = [("lid", lid_with_hole_at(20)), ("tray", tray_with_hole_at(20))]
  after_passes([in_use + [("base", base)], in_use], () => {
    unexport("tray")
    enqueue("monday", "lid")
    scene()
  })
}

// What people do in the shop.

pub fn export(name: Str, text: Str) { write_file("shop/exports/{name}.part", text) }

pub fn export_dxf(file_name: Str, entities: Str) {
  write_file("shop/exports/{file_name}", dxf_of(entities))
}

pub fn unexport(name: Str) { remove_file("shop/exports/{name}.part") }
pub fn enqueue(name: Str, part: Str) { write_file("shop/queue/{name}.job", "cut 1 {part}\n") }

pub fn enqueue_lines(jobs: [(Str, Str)]) {
  for (job, line) in jobs { write_file("shop/queue/{job}.job", "{line}\n") }
}

// The file stays open until the result is closed or dropped.
pub fn start_writing(folder: Str, file_name: Str) -> io.File {
  main_host().run_function(() => io.open_to_write("shop/{folder}/{file_name}"))
}

pub fn start_watching() -> HostProcess {
  process = start_command("watch shop")
  wait(1s)
  expect process.stdout().ends_with("watching shop\n")
  process
}

// Looking at the result.

pub fn files_in(folder: Str) -> Text {
  main_host().run_function(() => io.list_names("shop/{folder}").join(" "))
}

pub fn expect_check_to_print(lines: [Str]) {
  expect run_command("check shop") == CommandResult { stdout: lines.join("\n") + "\n" }
}

pub fn expect_lids_held() {
  expect files_in("queue") == "b.job"
  for job in ["a", "c"] {
    expect read_file("shop/hold/{job}.job") == "cut 1 lid\n"
    expect read_file("shop/hold/{job}.txt") is some(note) and note.contains("6 mm hole was added")
  }
}

// Lines that the program prints.

pub fn gone(name: Str) -> Text {
  "{name} is gone from the exports, and its jobs stay in the queue\n"
}

pub fn forgot(names: [Str]) -> Text { names.map(name => "forgot {name}\n").join("") }

pub fn kept(names: [Str]) -> Text {
  names.map(name => "partwatch: kept {name}, since a job may still need it\n").join("")
}

pub fn unknown(job: Str, name: Str) -> Text {
  "partwatch: {job}.job names an unknown part: {name}\n"
}
