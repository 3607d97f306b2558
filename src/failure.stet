// The ways that a run can fail, each of which has its own exit code.
import io

// Each holds the message for the user.
pub type Failure = refused(Text) | unreadable(Text) | unwritten(Text)

// Reads one of the run's inputs, or fails as unreadable.
pub fn read_input(path: Path) -> List<u8> {
  io.read(path) catch e { fail Failure.unreadable("{e}") }
}
