// Tells whether a process is in a frozen control group, as after `docker pause`. Such a process is
// as good as stopped, but its own state says that it's sleeping.
import io

// The group's files aren't where they're usually mounted, so it may be frozen or not.
pub data HiddenGroup { name: Text }

fn read_if_present(path: Path) -> Text? {
  io.read(path).utf8_lossy() catch io.Error { reason: :missing, .. } { return none }
}

fn read_group_file(mount: Path, group: Str, file: Str) -> Text? {
  read_if_present(try mount.inside("{group.trim_prefix("/")}/{file}"))
}

// Takes a line of /proc/PID/cgroup, such as "0::/lookup" or, in version 1, "6:freezer:/lookup".
fn is_group_frozen(line: Str) -> Bool {
  (_, some(after_number)) = line.cut(':') else fail HiddenGroup { name: line }
  (controllers, some(group)) = after_number.cut(':') else fail HiddenGroup { name: line }
  if group == "/" { return false }

  if controllers.is_empty() {
    events = read_group_file("/sys/fs/cgroup", group, "cgroup.events")
      else read_group_file("/sys/fs/cgroup/unified", group, "cgroup.events")
      else fail HiddenGroup { name: group }
    events.lines().has("frozen 1")
  } else if controllers.split(',').has("freezer") {
    state = read_group_file("/sys/fs/cgroup/freezer", group, "freezer.state")
      else fail HiddenGroup { name: group }
    state.trim() != "THAWED"
  } else {
    false
  }
}

// Takes the text of a process's /proc/PID/cgroup.
pub fn is_frozen(groups: Str) -> Bool {
  // A group that this program is running in can't be frozen.
  own_groups = read_if_present("/proc/self/cgroup") else ""
  for line in groups.lines() {
    if not own_groups.lines().has(line) and is_group_frozen(line) { return true }
  }

  false
}
