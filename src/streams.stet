// Works out which file a command's operand means. With no path, which the user writes as -, that's
// a standard stream, and the stream may have been redirected to a file.
import io

pub type Stream = input | output

pub fn Stream.path_for(self, operand: Path?) -> Path {
  operand else match self {
    :input => "/dev/stdin"
    :output => "/dev/stdout"
  }
}

// A stream that can't be looked up can often still be used, so only a path can make this fail.
pub fn Stream.stat_for(self, operand: Path?) -> io.Stat? {
  io.stat(@path_for(operand)) catch e {
    if operand is not none { fail e }
    none
  }
}

// Returns none if standard input has to be read in order, as a pipe does.
pub fn open_file(input: Path?) -> io.File? {
  if input is some(path) { io.open(path) } else { io.open_stdin() }
}
