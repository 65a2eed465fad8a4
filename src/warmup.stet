// Runs the operator's warmup command.
import exec
import ./process { Pid }

// The command is told the standby's ID, and never the active process's.
pub fn run(shell_line: Str, standby: Pid, timeout: Duration) -> exec.ExitStatus {
  // Main's claims let this function off, so it has its own. It does nothing but run one command.
  claim never uses programs except [exec.run, exec.any_program]
  claim never uses files except [exec.run]
  claim exec.run.calls.size == 1

  // In a session of its own, a signal to the command's group can't reach the active process.
  claim before exec.run(_, options, _, _, _, _) { options.group is :tree_until_exit }

  options = exec.Start {
    output: :discard,
    error: :inherit,
    env: [exec.Variable { name: "STANDBY_PID", value: "{standby}" }],
    // A timeout ends all that the command started, but a helper that it leaves on purpose stays.
    group: :tree_until_exit,
  }

  // Its output goes to standard error, so that it can't be taken for part of the report.
  command = exec.any_program("/bin/sh", ["-c", "exec >&2; {shell_line}"])
  (exec.run(command, options, timeout) catch e { e.result }).status
}
