// The line that `status` and `index build` print for an index.
import ./arguments
import ./index { Index, Stage }

pub fn describe(index: Index) -> Text {
  definition = index.definition
  name = arguments.name_to_show(definition.name)
  fields = definition.fields.map(field => "{field.name}").join(", ")
  kind = if definition.is_unique { "unique index" } else { "index" }
  skipping = if definition.skips_empty { " (skips empty values)" } else { "" }
  progress = match index.status {
    :ready(_) => "ready"
    :building(build) if build.is_blocked() => "blocked by conflicting records"
    :building(build) => "{describe_stage(build.stage)}; {build.backlog.waiting()} to catch up"
  }

  "{kind} {name} on {fields}{skipping}: {progress}"
}

fn describe_stage(stage: Stage) -> Text {
  match stage {
    :scanning(scan, runs) => {
      merging =
        runs.merging.map(((merge, _)) => ", merging its runs, {merge.written} entries written")
      "scanning, past id {scan.passed} of {scan.last}{merging else ""}"
    }
    :merging(merge) => "merging, {merge.written} entries written"
    :catching_up(_) => "merged"
  }
}
