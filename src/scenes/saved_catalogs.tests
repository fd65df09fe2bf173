// Catalogs that are spelled out just as the program once wrote them, since those that are
// already in shops have to keep working. Never bring one up to date.
import json
import server/scenarios { write_file }
import ../main { enqueue, export, on_machine }
import ../samples { base, lid_with_hole_at, plain_tray }

// A shop whose lid-A, with its hole at (20, 10), has become lid-B, for which a job is queued.
pub fn after_revision(lid_b: Str, presence: Str, scene: fn()) {
  on_machine(() => {
    write_file(
      "shop/catalog.json",
      [
        `{"parts":{"base":{"export":`,
        json.encode(base),
        `,"name":{"arrival":1,"presence":"present","former_names":[]}},`,
        `"lid-A":{"export":`,
        json.encode(lid_with_hole_at(20)),
        `,"name":{"arrival":1,"presence":"renamed","former_names":[]}},`,
        `"lid-B":{"export":`,
        json.encode(lid_b),
        `,"name":{"arrival":2,"presence":"`,
        presence,
        `","former_names":["lid-A"]}}},"pending":{}}`,
      ].join(""),
    )
    export("base", base)
    enqueue("monday", "lid-B")
    scene()
  })
}

// A shop whose lid-A, with its hole at (20, 10), went in an earlier run and has a job in the queue.
pub fn after_lid_went(scene: fn()) {
  on_machine(() => {
    write_file(
      "shop/catalog.json",
      [
        `{"parts":{"lid-A":{"export":`,
        json.encode(lid_with_hole_at(20)),
        `,"name":{"arrival":1,"presence":"gone","former_names":[]}}},`,
        `"pending":{},"notice":1,"waiting":[]}`,
      ].join(""),
    )
    enqueue("monday", "lid-A")
    scene()
  })
}

// A part's entry in a catalog that has comebacks, absences and possible names.
pub fn saved_part(
  name: Str,
  text: Str,
  presence: Str,
  arrival: Int = 1,
  comeback: Int = 0,
) -> Text {
  [
    json.encode(name),
    `:{"export":`,
    json.encode(text),
    `,"format":"part","name":{"arrival":`,
    json.encode(arrival),
    `,"comeback":`,
    json.encode(comeback),
    `,"presence":`,
    json.encode(presence),
    `,"former_names":[]}}`,
  ].join("")
}

pub fn write_catalog(parts: [Text], turns: Str = `{}`, possible: Str = `{}`) {
  write_file(
    "shop/catalog.json",
    [
      `{"parts":{`,
      parts.join(","),
      `},"pending":{},"notice":1,"waiting":[],"absences":{"turns":`,
      turns,
      `,"loans":[]},"possible":{"by_part":`,
      possible,
      `}}`,
    ].join(""),
  )
}

pub fn write_catalog_of_lid_and_tray() {
  write_catalog([
    saved_part("lid", lid_with_hole_at(20), "present"),
    saved_part("tray", plain_tray, "present"),
  ])
}
