// One pass over the shop: read the exports, hold the jobs of changed parts, and save the catalog.
import file_changes
import io
import serving
import system
import ./catalog { Catalog, Event, Export, Version }
import ./folders { Folders }
import ./formats { Format }
import ./holding
import ./job_files { JobFiles }
import ./jobs { KnownNames }
import ./needed_parts
import ./report
import ./unknown_parts { UnknownParts }
import ./writers { Writers }

pub type Shop {
  pub readonly folders: Folders,
  pub writers: Writers = Writers.new(),
  lock: io.Lock,
  priority: serving.Serving,  // With this, output that nobody reads can't stop a job's hold.
  catalog: Catalog,
  is_saved: Bool = true,
  last_read: Map<Text, ExportFile> = Map(),  // so that a file is only parsed when it has changed
  warnings: Set<Text> = Set(),               // those of the last pass, which aren't printed again
  exported: Set<Text>? = none,               // the last pass's names, unless a rename may be hidden
  unknown_parts: UnknownParts = UnknownParts.new(),
}

data ExportFile { text: Text, format: Format, content: Content }
type Content = accepted(Version) | refused(reason: Text)

// After `unfinished`, another pass should follow soon. A faulty export has to wait for its
// designer.
pub type Outcome = clean | faulty_exports | unfinished

data Troubles {
  faults: List<Text> = [],
  obstacles: List<Text> = [],
  unread: List<Text> = [],  // the names whose exports can't be read just yet
}

pub data CannotOpen { reason: Text }

// The top folder has to exist, so that a mistyped name doesn't end in watching an empty shop.
pub fn Shop.open(top: Path) -> Shop {
  lock = io.lock("{top}/", 0s) catch io.Error { reason: :busy, .. } {
    fail CannotOpen { reason: "another partwatch is using {top.display()}" }
  }

  places = Folders.new(top)
  for folder in [places.exports(), places.queue(), places.hold()] { io.make_folders(folder) }
  _ = file_changes.remove_temps(top)
  _ = file_changes.remove_temps(places.hold())
  io.sync(top)  // The last run may have been killed before its catalog was safe.
  catalog = load_catalog(places.catalog())
  Shop { folders: places, lock, priority: serving.begin(), catalog }
}

fn load_catalog(path: Path) -> Catalog {
  bytes = io.read(path) catch io.Error { reason: :missing, .. } { return Catalog.new() }
  Catalog.decode(bytes) catch e {
    fail CannotOpen { reason: "{path.display()} is damaged: {e.reason}" }
  }
}

// The catalog is saved after the holds. After a crash, the next pass finds the same changes again.
pub fn Shop.check(edit self) -> Outcome {
  claim never uses Catalog.clear_pending except [Shop.hold_pending]
  claim never uses holding.hold except [Shop.hold_pending]
  claim never uses Catalog.forget_finished
  claim result is :unfinished or @catalog.pending.is_empty()
  claim before UnknownParts.warn(_, _) { Shop.hold_pending called and Shop.save called }

  // Nothing else writes, so no job is lost or overwritten.
  claim never uses files except [files.read, io.sync, holding.hold, holding.update_note, Shop.save]

  var troubles = Troubles {}
  @review_exports(edit troubles) catch e { troubles.obstacles.push(e.unquoted()) }
  @hold_pending(edit troubles) catch e { troubles.obstacles.push(e.unquoted()) }
  @save() catch e { troubles.obstacles.push(e.unquoted()) }

  warnings = Set.of(troubles.faults + troubles.obstacles)
  for warning in warnings.difference(@warnings) { report.warn(warning) }
  @warnings = warnings

  // This reads the whole queue, so it has to come after the holds.
  @unknown_parts.warn(@job_files())

  if not troubles.obstacles.is_empty() { return :unfinished }
  if troubles.faults.is_empty() { :clean } else { :faulty_exports }
}

// Makes a pass, and then forgets the finished parts. It goes by the exports that the pass judged,
// since a later listing could have a rename that the catalog hasn't followed.
pub fn Shop.forget(edit self) -> Outcome {
  claim before Catalog.forget_finished(_, in_use) {
    Shop.check returned _ and last needed_parts.find returned needed and in_use.has_all(needed)
  }

  claim never uses files except [files.read, Shop.check, Shop.save]

  outcome = @check()
  exported = @exported else return outcome
  unexported = @catalog.unused(exported)
  if unexported.is_empty() { return outcome }

  needed = needed_parts.find(@job_files()) catch e {
    (why, result) = match e {
      needed_parts.Unclear(cause) => (cause.why, outcome)
      io.Error(cause) => (cause.unquoted(), Outcome.unfinished)
    }

    report.warn("nothing was forgotten: {why}")
    return result
  }

  forgotten = @catalog.forget_finished(exported.union(needed))
  for name in in_byte_order(unexported.difference(forgotten)) {
    report.warn("kept {name}, since a job may still need it")
  }

  if forgotten.is_empty() { return outcome }

  @is_saved = false
  @save() catch e {
    report.warn("can't save the catalog: {e.unquoted()}")
    return :unfinished
  }

  for name in in_byte_order(forgotten) { report.say("forgot {name}") }
  outcome
}

fn in_byte_order(names: Set<Text>) -> List<Text> { names.keys().sorted_by(system.raw_name_bytes) }

fn Shop.review_exports(edit self, edit troubles: Troubles) {
  @exported = none
  var exports = Map<Text, Export>(), rewritten = Set<Text>()
  for name, files in list_exports(@folders) {
    exports[name] = :unusable
    [(file_name, format)] = files else {
      file_names = files.map(file => copy file.0).join(" and ")
      troubles.faults.push("refused {file_names}: {name} can only have one export")
      continue
    }

    text = @read_export(name, file_name, edit troubles) else continue
    if not (@last_read.get(name) is some(last) and last.text == text and last.format == format) {
      @last_read[name] = ExportFile { text, format, content: parse_export(text, format) }
      rewritten.add(name)
    }

    match @last_read[name].content {
      :accepted(version) => exports[name] = :good(version)
      :refused(reason) => troubles.faults.push("refused {file_name}: {reason}")
    }
  }

  // Until a new name's export has been read, it may be that of any part which is missing.
  if troubles.unread.all(name => @catalog.knows(name)) { @exported = Set.of(exports.keys()) }

  @last_read.retain((name, _) => exports.has(name))
  for event in @catalog.review(exports) {
    if event is :same(name) {
      if rewritten.has(name) { announce(event) }
    } else {
      announce(event)
      @is_saved = false
    }
  }
}

// Returns each part's name, with the names and formats of the files that are exports of it.
fn list_exports(shop: Folders) -> Map<Text, List<(Text, Format)>> {
  var by_part = Map<Text, List<(Text, Format)>>()
  for file_name in io.list_names(shop.exports()) {
    if folders.is_temporary(file_name) { continue }

    (name, format) = formats.split_ending(file_name) else continue
    by_part.get_or_insert(name, []).push((file_name, format))
  }

  by_part
}

fn Shop.read_export(self, name: Str, file_name: Str, edit troubles: Troubles) -> Text? {
  reading = @folders.read_finished("exports", file_name, @writers) catch e {
    troubles.obstacles.push(e.unquoted())
    troubles.unread.push(name)
    return none
  }

  match reading {
    :complete(bytes) => return bytes.utf8_lossy()
    :unfinished => {
      troubles.obstacles.push("{file_name} is still being written")
      troubles.unread.push(name)
    }
    :missing => troubles.faults.push("refused {file_name}: no such file")
    :unreadable(why) => troubles.faults.push("refused {file_name}: {why}")
  }

  none
}

fn parse_export(text: Str, format: Format) -> Content {
  Content.accepted(Version.read(text, format)) catch e { Content.refused(e.reason) }
}

fn announce(event: Event) {
  match event {
    :added(name) => report.say("{name} is new")
    :same(name) => report.say("{name} is the same")
    :renamed(from, to) => report.say("{from} was renamed to {to}")
    :gone(name) => report.say("{name} is gone from the exports, and its jobs stay in the queue")
    :back(name) => report.say("{name} is back")
    :changed(name, sentences) => {
      report.say("{name} changed:")
      for sentence in sentences { report.say("- {sentence}") }
    }
  }
}

fn Shop.job_files(self) -> JobFiles {
  JobFiles { shop: @folders, known: KnownNames.new(@catalog.all_names()), writers: @writers }
}

fn Shop.hold_pending(edit self, edit troubles: Troubles) {
  claim before Catalog.clear_pending(_) {
    (last holding.hold_jobs returned left and left.is_empty())
      and (last holding.update_held returned undescribed and undescribed.is_empty())
  }

  claim never uses holding.hold except [holding.hold_jobs]
  claim before holding.hold_jobs(_, reasons, _) { identical(reasons, (old @catalog).pending) }

  if @catalog.pending.is_empty() { return }

  files = @job_files()

  // The queue comes first, since its jobs could be cut at any moment.
  obstacles = holding.hold_jobs(files, @catalog.pending, @catalog.notice)
    + holding.update_held(files, @catalog.pending, @catalog.notice)
  if not obstacles.is_empty() { return troubles.obstacles.append(obstacles) }

  @catalog.clear_pending()
  @is_saved = false
}

fn Shop.save(edit self) {
  claim never uses files except [io.save]
  claim before io.save(path, _, _) { path == (old @folders).catalog() }

  if @is_saved { return }

  io.save(@folders.catalog(), @catalog.encode())
  @is_saved = true
}
