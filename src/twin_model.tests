// A plain model of a check, which shares no code with the real one.
import ./fake_proc { Region, add_process, copied_entry, shared_entry, stat_line, swapped_entry }
import ./main { heap, streets }
import ./process { Pid }

// A whole process in a few words, for comparing the report with a plain model.
pub type Area = lacking | untouched | resident | swapped
pub data Twin { is_stopped: Bool, streets: Area, heap: Area, has_pipe: Bool }

pub fn become(pid: Pid, twin: Twin) {
  var regions = List<Region>()
  if twin.streets != :lacking { regions.push(streets(entry_for(twin.streets, shared_entry))) }
  if twin.heap != :lacking { regions.push(heap(entry_for(twin.heap, copied_entry))) }
  add_process(pid, regions)
  if twin.is_stopped { fake_proc.set_stat(pid, stat_line("T")) }

  pipe = fake_proc.descriptor_of("pipe:[{pid}]", mode: 0o10600, inode: u64(pid))
  if twin.has_pipe { fake_proc.open(pid, 3, pipe) } else { fake_proc.close(pid, 3) }
}

pub fn entry_for(area: Area, resident: u64) -> u64 {
  match area {
    :lacking | :untouched => 0
    :resident => resident
    :swapped => swapped_entry
  }
}

// How each of the report's lines on a standby's shortfalls begins.
pub fn lacks(active: Twin, standby: Twin) -> List<Str> {
  [
    (standby.is_stopped, "the standby is stopped"),
    (active.streets != :lacking and standby.streets == :lacking, "missing file /data/streets"),
    (active.streets == :resident and standby.streets != :resident, "cold file /data/streets"),
    (active.heap == :resident and standby.heap != :resident, "cold private memory"),
    (active.has_pipe and not standby.has_pipe, "not open: pipe"),
  ]
    .filter(row => row.0)
    .map(row => row.1)
}

// At the default costs, 10 ms is only enough to fault in the streets from the page cache.
pub fn is_ready_in_10ms(active: Twin, standby: Twin) -> Bool {
  not standby.is_stopped
    and (active.streets == :lacking or standby.streets != :lacking)
    and (active.streets != :resident or standby.streets != :swapped)
    and (active.heap != :resident or standby.heap == :resident)
}
