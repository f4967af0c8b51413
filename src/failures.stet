// The ways that a run can be refused. main gives each its own exit code.
import io

// A file that can be read, but doesn't hold what it should.
pub data BadInput { file: Text, reason: Text }

pub fn bad_input(reader: io.Reader, reason: Str) -> BadInput {
  BadInput { file: reader.name, reason }
}

// A command line that's well formed, but asks for something that can't be done.
pub data BadRequest { reason: Text }
