// Runs as clients see them. These types are apart from the stored ones, so that a new stored field
// isn't sent by accident.
import json { Json }
import server/members { Members }
import server/private_rows { Private }
import ./access { Viewer }
import ./plan { MetresPerSecond, Plan, StationName }
import ./segments { is_speed_between, Segment, segments_of }
import ./state { Run, Status }
import ./track { Passage, Track, Unseen }

// A run as it is in a list.
pub data RunSummary is Json {
  id: Text,
  operator: Text,
  operator_name: Text? = none,  // until they leave
  title: Text,
  status: Text,
}

pub data RunView is Json {
  id: Text,
  operator: Text,
  operator_name: Text? = none,  // until they leave
  status: Text,
  plan: Plan,
  missing_logs: List<StationName>,
  report: Report?,  // once it has finished
  problem: Text?,   // if it has failed
}

data Report { passages: List<PassageView>, segments: List<SegmentView>, unseen: List<UnseenView> }

data PassageView {
  station: Text,
  distance_m: Int,
  at: Moment,
  doubtful: Bool?,             // if the plan has an expected speed
  other_times: List<Moment>?,  // likewise
}

data SegmentView { from: Text, to: Text, speed_m_per_s: MetresPerSecond }
data UnseenView { station: Text, distance_m: Int, steps_rejected: Int }

// Whether the report has all that the track does, in its order, and nothing else.
spec fn Report.shows(self, track: Track) -> Bool {
  @passages.map(each => (each.station, each.distance_m, each.at))
      == track.passages.map(each => (each.station, each.distance_m, each.at))
    and every i, passage in @passages {
      if track.passages[i].doubt is some(doubt) {
        passage.doubtful == doubt.is_doubtful and passage.other_times == doubt.other_times
      } else {
        passage.doubtful is none and passage.other_times is none
      }
    }
    and @unseen.map(each => (each.station, each.distance_m, each.steps_rejected))
      == track.unseen.map(each => (each.station, each.distance_m, each.steps_rejected))
    and @segments.size == max(track.passages.size - 1, 0)
    and every i, segment in @segments {
      segment.from == track.passages[i].station
        and segment.to == track.passages[i + 1].station
        and is_speed_between(segment.speed_m_per_s, track.passages[i], track.passages[i + 1])
    }
}

fn report_of(track: Track) -> Report {
  Report {
    passages: track.passages.map((Passage { station, distance_m, at, doubt }) => PassageView {
      station,
      distance_m,
      at,
      doubtful: doubt?.is_doubtful,
      other_times: doubt?.other_times,
    }),
    segments: segments_of(track)
      .map((Segment { from, to, speed }) => SegmentView { from, to, speed_m_per_s: speed }),
    unseen: track.unseen.map((Unseen { station, distance_m, steps_rejected }) => UnseenView {
      station,
      distance_m,
      steps_rejected,
    }),
  }
}

table status_name(status: Status) -> Str {
  :draft       => "draft"
  :queued      => "queued"
  :finished(_) => "finished"
  :failed(_)   => "failed"
}

// Returns none if the viewer may not see the run.
pub fn summary(viewer: Viewer, id: Str, stored: Private<Run>) -> RunSummary? {
  run = try access.read_run(viewer, stored)
  RunSummary { id, operator: stored.owner, title: run.plan.title, status: status_name(run.status) }
}

pub fn view(id: Str, operator: Str, run: Run) -> RunView {
  claim result.plan == run.plan
  claim if run.status is :finished(track) {
    result.report is some(report) and report.shows(track)
  } else {
    result.report is none
  }

  RunView {
    id,
    operator,
    status: status_name(run.status),
    plan: run.plan,
    missing_logs: run.missing_logs(),
    report: if run.status is :finished(track) { report_of(track) } else { none },
    problem: if run.status is :failed(problem) { problem } else { none },
  }
}

// A name can be taken again once its operator has left, but an id can't. Get `members` after
// reading the run, since an earlier copy may be from before its operator joined.
pub fn RunView.with_name(take self, members: Members) -> RunView {
  claim identical(result, RunView { ..self, operator_name: members.get(@operator)?.name })

  RunView { ..self, operator_name: members.get(@operator)?.name }
}

pub fn RunSummary.with_name(take self, members: Members) -> RunSummary {
  RunSummary { ..self, operator_name: members.get(@operator)?.name }
}
