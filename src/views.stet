// Runs as clients see them. These types are apart from the stored ones, so that a new stored field
// isn't sent by accident.
import json { Json }
import server/private_rows { Private }
import ./access { Viewer }
import ./plan { Plan, StationName }
import ./state { Run, Status }

// A run as it is in a list.
pub data RunSummary is Json { id: Text, operator: Text, title: Text, status: Text }

pub data RunView is Json {
  id: Text,
  operator: Text,
  status: Text,
  plan: Plan,
  missing_logs: List<StationName>,
}

table status_name(status: Status) -> Str {
  :draft       => "draft"
  :queued      => "queued"
  :finished(_) => "finished"
  :failed(_)   => "failed"
}

// Returns none if the viewer may not see the run.
pub fn summary(viewer: Viewer, id: Str, stored: Private<Run>) -> RunSummary? {
  run = try access.read_run(viewer, stored)
  RunSummary { id, operator: stored.owner, title: run.plan.title, status: status_name(run.status) }
}

pub fn view(id: Str, operator: Str, run: Run) -> RunView {
  RunView {
    id,
    operator,
    status: status_name(run.status),
    plan: run.plan,
    missing_logs: run.missing_logs(),
  }
}
