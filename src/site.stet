// Where a run works, and within what limits.
import io
import ./bundle { Library }

pub data Limits { connections: Int, retries: Size, patience: Duration, wait: Duration }

pub data Site {
  classroom: read io.Folder,
  dock: read io.Folder,
  library: read Library,
  limits: Limits,
}
