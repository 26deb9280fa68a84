// The ways in which a call of the log can fail.

part of lanelog

pub type Error = disk_failed(Text) | canceled

Error is Shown {
  fn text(self) -> Text {
    match self {
      :disk_failed(reason) => "the log's disk failed: {reason}"
      :canceled => "the wait for the log's disk was canceled"
    }
  }
}

// The ways to fail that only come with checkpoints, so `append` has none of them.
pub type CheckpointError = busy | has_checkpoint | damaged_summary

CheckpointError is Shown {
  fn text(self) -> Text {
    match self {
      :busy => "another checkpoint is under way"
      :has_checkpoint => "the log has a checkpoint, so it has to be opened with `recover`"
      :damaged_summary => "the log's summary is damaged"
    }
  }
}

// What the log says of a disk that answers its calls, but not with what was put there.
const damaged_record = "a safe record is damaged"
const damaged_head = "the summary is damaged"
const ends_elsewhere = "it doesn't end where the log does"
