// Runs the operator's warmup command.
import exec
import ./process { Pid }

// The command is told the standby's ID, and never the active process's.
pub fn run(shell_line: Str, standby: Pid, timeout: Duration) -> exec.ExitStatus {
  options = exec.Start {
    output: :discard,
    error: :inherit,
    env: [exec.Variable { name: "STANDBY_PID", value: "{standby}" }],
    // A timeout ends all that the command started, but a helper that it leaves on purpose stays.
    group: :tree_until_exit,
  }

  // Its output goes to standard error, so that it can't be taken for part of the report.
  command = exec.any_program("/bin/sh", ["-c", "exec >&2; {shell_line}"])
  (exec.run(command, options, timeout) catch e { e.result }).status
}
