// Puts processes in the /proc of a fake disk.
import io

pub fn stat_line(letter: Str, flags: Int = 0x40_0000, start_time: Int = 777) -> Text {
  "1 (look) up) {letter} 1 1 1 0 -1 {flags} 0 0 0 0 0 0 0 0 20 0 1 0 {start_time} 8192 2 0\n"
}

pub fn set_thread(pid: Int, thread: Int, stat: Str) {
  io.make_folders("/proc/{pid}/task/{thread}")
  io.save("/proc/{pid}/task/{thread}/stat", stat)
}

pub fn set_stat(pid: Int, stat: Str) {
  set_thread(pid, pid, stat)
  io.save("/proc/{pid}/stat", stat)
}

// Adds a sleeping process that holds nothing.
pub fn add_process(pid: Int) {
  set_stat(pid, stat_line("S"))
  io.save("/proc/{pid}/status", "Name:\tlook) up\nTgid:\t{pid}\nPid:\t{pid}\n")
}
