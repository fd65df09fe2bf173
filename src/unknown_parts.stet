// Warns of the queued jobs that name a part which has never had a good export. That may be a slip,
// which leaves the job unguarded, or a part from elsewhere, so the job isn't held for it.
import io
import ./job_files { JobFiles }
import ./report

// The unknown names in each job, which have been warned of and aren't again.
pub type UnknownParts { by_job: Map<Text, Set<Text>> = Map() }

pub fn UnknownParts.new() -> UnknownParts { UnknownParts {} }

// This can't fail, since it mustn't change how a pass ends. What can't be read just now is taken to
// be as it was.
pub fn UnknownParts.warn(edit self, files: JobFiles) {
  claim never uses files except [files.read]

  queued = files.list(:queue) catch io.Error(e) {
    if e.reason is not :missing { return }
    []
  }

  listed = Set.of(queued.map(entry => entry.name))
  @by_job.retain((file_name, _) => listed.has(file_name))
  for file_name in listed {
    job = files.read(:queue, file_name) catch _ { continue }
    unknown = job?.unknown_names(files.known) else Set()
    edit warned = @by_job.get_or_insert(file_name, Set())
    for name in unknown.difference(warned) {
      report.warn("{file_name} names an unknown part: {name}")
    }

    warned = unknown
  }
}
