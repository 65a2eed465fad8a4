import system { FakeEnv, FakeStdout }

with Env = FakeEnv.new(), Stdout, Console = FakeStdout.new()

fn read_words(arguments: Str) -> Command {
  Env.arguments = arguments.words().map(word => copy word)
  read()
}

test "the help lists each option" {
  Env.arguments = ["--help"]
  _ = cli.read<Arguments>("standby-warm", prints_help: false) catch e { expect cli.report(e) == 0 }

  expect Stdout.out == """
    usage: standby-warm [options] [ACTIVE_PID] STANDBY_PID
    Says whether a standby process could take over quickly from its active twin. Exits with 0 if it's
    ready, 1 if it isn't, and 2 if that couldn't be checked.

    To record the active process as a baseline: standby-warm --save FILE ACTIVE_PID
      --save FILE            where to record the active process. It takes no other option
      --baseline FILE        a saved record to check against, in place of ACTIVE_PID
      --max-age TIME         how old the baseline may be
      --require FILE         a file that the standby has to hold, even if its twin doesn't (can be repeated)
      --ignore PATH          a file or a folder to leave out of the comparison (can be repeated)
      --resume               first wake the stopped processes in the standby's process group
      --warmup COMMAND       a shell line to run between two measurements, with $STANDBY_PID set
      --warmup-timeout TIME  how long the warmup may take
      --max-load TIME        the longest loading time that counts as ready (1s by default)
      --fault-time TIME      what it takes to map one cold page (0.001ms by default)
      --read-time TIME       what it takes to read one page from disk or swap (0.1ms by default)
      -h, --help

    """
}

test "a lone ID is the active process's in a save, and the standby's against a baseline" {
  expect read_words("--save busy.baseline 41") is :save(_, 41)
  expect read_words("--baseline busy.baseline 52") is :check(options)
    and options.active is :saved(_, none)
    and options.standby == 52
}

test "a mistake in the IDs is worded for the command that was given" {
  (arguments, message) = each(
    ("2147483647", "too few arguments for ACTIVE_PID STANDBY_PID: expected 2"),
    ("1 x", "STANDBY_PID has to be an integer"),
    ("--save busy.baseline", "--save takes one ACTIVE_PID"),
    ("--save busy.baseline x", "--save takes one ACTIVE_PID"),
    ("--save busy.baseline 1 2 3", "--save takes one ACTIVE_PID"),
    ("--save busy.baseline x 1", "ACTIVE_PID has to be an integer"),
    ("--save busy.baseline 2147483647 2147483646", "--save takes only ACTIVE_PID"),
    ("--save=busy.baseline 2147483647 --max-load 1s", "--save takes no other option"),
    ("--baseline busy.baseline 2147483647 2147483646", "--baseline takes only STANDBY_PID"),
  )

  expect read_words(arguments) fails cli.Error(error) and "{error}" == message
}
