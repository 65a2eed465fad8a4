// Takes a snapshot of a process, by reading /proc.
import io
import ./kernel { Kernel, PageSize }
import ./pages { FilePages, PageState }
import ./process { Pid, Process, Unreadable }
import ./smaps { Mapping }
import ./snapshot { HeldFile, Snapshot }

const pagemap_chunk_entries = 32_768

// The bits are listed in Linux's Documentation/admin-guide/mm/pagemap.rst.
fn page_state(entry: u64) -> PageState {
  is_present = ((entry >> 63) & 1) == 1
  is_swapped = ((entry >> 62) & 1) == 1
  is_file_page = ((entry >> 61) & 1) == 1
  is_guard = ((entry >> 58) & 1) == 1  // Linux shows a guard page as swapped.
  if is_present {
    if is_file_page { :shared } else { :copied }
  } else if is_swapped and not is_guard {
    :swapped
  } else {
    :absent
  }
}

// This is where addresses are left behind, and pages are filed under their offsets.
fn add_pages(edit pages: FilePages, pid: Pid, mapping: Mapping, page_size: PageSize) {
  address_page = Size(mapping.start / u64(page_size))
  file_page = Size(mapping.offset / u64(page_size))
  count = Size((mapping.end - mapping.start) / u64(page_size))
  pages.add_mapping(file_page, file_page + count)
  if mapping.resident_kib == 0 and mapping.swapped_kib == 0 { return }

  var buffer = List.filled(min(count, pagemap_chunk_entries), u64(0))
  for done in 0..count by pagemap_chunk_entries {
    size = min(count - done, pagemap_chunk_entries)
    Kernel.read_pagemap(pid, address_page + done, edit buffer[..size])
    for at, entry in buffer[..size] { pages.mark(file_page + done + at, page_state(entry)) }
  }
}

fn add_mappings(edit snapshot: Snapshot, pid: Pid) {
  page_size = Kernel.page_size()
  page_kib = page_size / 1024
  mappings = smaps.parse(io.read("/proc/{pid}/smaps")) catch smaps.BadLine(_) {
    fail Unreadable.garbled("smaps")
  }

  for mapping in mappings {
    if mapping.file is some(id) {
      edit file = snapshot.files.get_or_insert(id, HeldFile { path: mapping.path })
      add_pages(edit file.pages, pid, mapping, page_size)
    } else {
      snapshot.memory.resident += mapping.resident_kib / page_kib
      snapshot.memory.swapped += mapping.swapped_kib / page_kib
    }
  }
}

// A process that has exited, even partway through being read, holds nothing.
pub fn snapshot_of(process: Process) -> Snapshot {
  exited = Snapshot { name: process.name, state: :exited }
  var snapshot = Snapshot { name: process.name }
  add_mappings(edit snapshot, process.pid) catch e {
    if process.state() == :exited { return exited }
    fail e
  }

  snapshot.state = process.state()
  if snapshot.state == :exited { exited } else { snapshot }
}
