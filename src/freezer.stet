// Tells whether a process is in a frozen control group, as after `docker pause`. Such a process is
// as good as stopped, but its own state says that it's sleeping.
import io

// The group's files aren't where they're usually mounted, so it may be frozen or not.
pub data HiddenGroup { name: Text }

pub HiddenGroup is Shown {
  fn text(self) -> Text { "can't see whether the control group {@name} is frozen" }
}

fn read_if_present(path: Path) -> Text? {
  io.read(path).utf8_lossy() catch io.Error { reason: :missing, .. } { return none }
}

fn read_group_file(mount: Path, group: Str, file: Str) -> Text? {
  read_if_present(try mount.inside("{group.trim_suffix("/")}/{file}".trim_prefix("/")))
}

// In version 2, a group isn't shown as frozen until all its members are, and one that's waiting for
// a disk can hold that up.
fn was_told_to_freeze(mount: Path, group: Str) -> Bool {
  if read_group_file(mount, group, "cgroup.freeze")?.trim() == "1" { return true }
  (parent, name) = group.cut_last('/')
  name is not none and was_told_to_freeze(mount, parent)
}

// Returns none if the group isn't below this mount.
fn is_frozen_in_version_2(mount: Path, group: Str) -> Bool? {
  events = try read_group_file(mount, group, "cgroup.events")
  events.lines().has("frozen 1") or was_told_to_freeze(mount, group)
}

// Takes a line of /proc/PID/cgroup, such as "0::/lookup" or, in version 1, "6:freezer:/lookup".
fn is_group_frozen(line: Str, own_groups: Str) -> Bool {
  (_, some(after_number)) = line.cut(':') else fail HiddenGroup { name: line }
  (controllers, some(group)) = after_number.cut(':') else fail HiddenGroup { name: line }

  // A group that this program is running in can't be frozen. That goes for the root too, unless
  // it's the root of a container that this program entered from outside.
  is_outside = own_groups.lines().any(own => "{own}/".starts_with("{line}../"))
  if own_groups.lines().has(line) or (group == "/" and not is_outside) { return false }

  if controllers.is_empty() {
    is_frozen_in_version_2("/sys/fs/cgroup", group)
      else is_frozen_in_version_2("/sys/fs/cgroup/unified", group)
      else fail HiddenGroup { name: group }
  } else if controllers.split(',').has("freezer") {
    state = read_group_file("/sys/fs/cgroup/freezer", group, "freezer.state")
      else fail HiddenGroup { name: group }
    state.trim() != "THAWED"
  } else {
    false
  }
}

// Takes the text of a thread's cgroup file in /proc.
pub fn is_frozen(groups: Str) -> Bool {
  own_groups = read_if_present("/proc/self/cgroup") else ""
  for line in groups.lines() {
    if is_group_frozen(line, own_groups) { return true }
  }

  false
}
