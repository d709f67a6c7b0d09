// ring [SCRIPT] [--seed N]
//
// Exits with 0 if the ring ends up correct, 1 if it has a gap or a split, 2 if the script is wrong
// or can't be read, and 3 if output was lost.
import cli
import io
import system
import ./runner
import ./script { ScriptError }

// Runs a script of joins, crashes and lookups on a simulated Chord ring, and explains each hop.
data Options {
  script: cli.FileOrDash?,  // the script, which is otherwise read from standard input
  seed: u64 = 1,            // decides the network's delays and losses
}

Options is cli.Cli { script as "SCRIPT", seed as "--seed N" }

fn report_error(exit_code: u8, message: Str) -> u8 {
  io.report(exit_code, "ring: {system.unquoted_line(message)}")
}

fn main() -> u8 {
  claim if runner.run called and result == 0 { runner.run returned true }
  claim if runner.run called and result == 1 { runner.run returned false }

  options = cli.read<Options>("ring") catch e { return cli.report(e) }
  bytes = io.reader_or_stdin(options.script?.path()).read_all() catch e {
    return report_error(2, "{e}")
  }

  text = bytes.utf8() else return report_error(2, "the script isn't UTF-8")
  var is_correct = false
  io.with_stdout(add => {
    is_correct = runner.run(script.parse(text), options.seed, output => add(output))
  }) catch failure {
    return match failure {
      ScriptError(e) => report_error(2, "line {e.line}: {e.message}")
      io.Error(e) => report_error(3, "the output is incomplete: {e}")
    }
  }

  if is_correct { 0 } else { 1 }
}
