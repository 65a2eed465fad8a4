// Takes a snapshot of a process, by reading /proc.
import io
import ./descriptors
import ./kernel { Kernel, PageSize }
import ./pages { FilePages, PageState }
import ./process { Pid, Process, Unreadable }
import ./smaps { Mapping }
import ./snapshot { FileId, HeldFile, OptionalFile, PrivateMemory, Snapshot }
import ./tcp

const pagemap_chunk_entries = 32_768
const max_pause_wait = 2ms

// The bits are listed in Linux's Documentation/admin-guide/mm/pagemap.rst.
fn page_state(entry: u64) -> PageState {
  is_present = ((entry >> 63) & 1) == 1
  is_swapped = ((entry >> 62) & 1) == 1
  is_file_page = ((entry >> 61) & 1) == 1
  is_guard = ((entry >> 58) & 1) == 1  // Linux shows a guard page as swapped.
  if is_present {
    if is_file_page { :shared } else { :copied }
  } else if is_swapped and not is_guard {
    :swapped
  } else {
    :absent
  }
}

// Whether the kernel has said that a page of a process's address space is in this state.
spec fn was_read_as(pid: Pid, page: Int, state: PageState) -> Bool {
  any Kernel.read_pagemap(of, first, entries) returned _ {
    of == pid
      and first <= page < first + entries.size
      and page_state(entries[page - first]) == state
  }
}

// This is where addresses are left behind, and pages are filed under their offsets.
fn add_pages(edit pages: FilePages, pid: Pid, mapping: Mapping, page_size: PageSize) {
  spec offset = mapping.offset / page_size
  spec length = (mapping.end - mapping.start) / page_size

  // A page is filed as far past the mapping's offset as its address is past the mapping's start.
  claim before FilePages.mark(_, page, state) {
    was_read_as(pid, mapping.start / page_size + page - offset, state)
  }

  claim before FilePages.mark(_, page, _) { offset <= page < offset + length }
  claim before FilePages.add_mapping(_, first, end) { first == offset and end == offset + length }
  claim FilePages.add_mapping called

  // Every page is filed, unless smaps says that the mapping is empty.
  claim if succeeds and (mapping.resident_kib > 0 or mapping.swapped_kib > 0) {
    every page in offset..offset + length { FilePages.mark(_, page) called }
  }

  address_page = Size(mapping.start / u64(page_size))
  file_page = Size(mapping.offset / u64(page_size))
  count = Size((mapping.end - mapping.start) / u64(page_size))
  pages.add_mapping(file_page, file_page + count)
  if mapping.resident_kib == 0 and mapping.swapped_kib == 0 { return }

  var buffer = List.filled(min(count, pagemap_chunk_entries), u64(0))
  for done in 0..count by pagemap_chunk_entries {
    size = min(count - done, pagemap_chunk_entries)
    Kernel.read_pagemap(pid, address_page + done, edit buffer[..size])
    for at, entry in buffer[..size] {
      invariant every page in file_page..file_page + done + at { FilePages.mark(_, page) called }

      pages.mark(file_page + done + at, page_state(entry))
    }
  }
}

fn add_amounts(edit memory: PrivateMemory, mapping: Mapping, page_size: PageSize) {
  page_kib = page_size / 1024
  memory.resident += mapping.resident_kib / page_kib
  memory.swapped += mapping.swapped_kib / page_kib
}

// A System V segment's inode is only its number in an IPC namespace. So the namespace is added to
// its device, above the 32 bits that Linux uses.
fn segment_id(pid: Pid, shown: FileId) -> FileId {
  FileId { ..shown, device: (u64(Kernel.ipc_namespace(pid)) << 32) | shown.device }
}

fn add_anonymous(edit snapshot: Snapshot, pid: Pid, mapping: Mapping, page_size: PageSize) {
  add_amounts(edit snapshot.memory, mapping, page_size)

  shown = mapping.hidden_file else return
  id = if mapping.path.starts_with("/SYSV") { segment_id(pid, shown) } else { shown }
  edit optional = snapshot.optional_files.get_or_insert(id, OptionalFile {
    file: HeldFile { path: mapping.path },
  })

  add_amounts(edit optional.memory, mapping, page_size)
  add_pages(edit optional.file.pages, pid, mapping, page_size)
}

spec fn has_file(snapshot: Snapshot, id: FileId, path: Text) -> Bool {
  snapshot.files.get(id) is some(file) and (file.path == path or file.other_paths.has(path))
}

spec fn has_mapped_files(snapshot: Snapshot) -> Bool {
  last smaps.parse returned mappings and every mapping in mappings {
    if mapping.file is some(id) { has_file(snapshot, id, mapping.path) }
  }
}

spec fn has_open_files(snapshot: Snapshot) -> Bool {
  every descriptors.purpose returned purpose {
    if purpose is :file(id, path) { has_file(snapshot, id, path) }
  }
}

fn add_mappings(edit snapshot: Snapshot, pid: Pid) {
  claim if succeeds { has_mapped_files(snapshot) }
  claim if succeeds {
    last smaps.parse returned mappings and every found in mappings {
      found.file is none or add_pages(pid: pid, mapping: found) returned _
    }
  }

  page_size = Kernel.page_size()
  mappings = smaps.parse(io.read("/proc/{pid}/smaps")) catch smaps.BadLine(_) {
    fail Unreadable.garbled("smaps")
  }

  for at, mapping in mappings {
    invariant every done in mappings[..at] {
      if done.file is some(id) { has_file(snapshot, id, done.path) }
    }

    invariant every done in mappings[..at] {
      done.file is none or add_pages(pid: pid, mapping: done) returned _
    }

    if (mapping.file else mapping.hidden_file) is some(id) {
      snapshot.addresses[id] = (mapping.start, mapping.end)
    }

    if mapping.file is some(id) {
      edit file = snapshot.files.get_or_insert(id, HeldFile { path: mapping.path })
      file.add_path(mapping.path)
      add_pages(edit file.pages, pid, mapping, page_size)
    } else {
      add_anonymous(edit snapshot, pid, mapping, page_size)
    }
  }
}

fn add_sockets(edit snapshot: Snapshot, pid: Pid, inodes: Set<u64>) {
  if inodes.is_empty() { return }

  // A kernel without IPv6 has no table for it.
  version_6 = io.read("/proc/{pid}/net/tcp6") catch io.Error { reason: :missing, .. } { [] }
  roles =
    tcp.roles(io.read("/proc/{pid}/net/tcp") + version_6) else fail Unreadable.garbled("net/tcp")
  for inode in inodes {
    description: Text? = if roles.get(inode) is some(role) {
      role.description()
    } else {
      "other socket"
    }

    if description is some(resource) { snapshot.count_resource(resource) }
  }
}

fn add_descriptors(edit snapshot: Snapshot, pid: Pid) {
  // No descriptor is passed over, unless the kernel says that it has been closed.
  claim if succeeds {
    last io.list_names returned names and every name in names {
      name.to_int() is some(number) and Kernel.descriptor(pid, number) returned _
    }
  }

  claim after Kernel.descriptor returned some(found) { descriptors.purpose(found) called }
  claim if succeeds { has_open_files(snapshot) }
  claim every id, file in (old snapshot).files {
    snapshot.files.get(id) is some(kept)
      and identical(kept.pages, file.pages)
      and every path in file.paths() { kept.paths().has(path) }
  }

  // Linux keeps a descriptor's locks alive for the instant that it's looked at, even if the process
  // closes it. That's least likely just after the process has gone to sleep.
  Kernel.await_pause(pid, max_pause_wait)

  var sockets = Set<u64>()
  for name in io.list_names("/proc/{pid}/fd") {
    number = name.to_int() else fail Unreadable.garbled("fd")
    descriptor = Kernel.descriptor(pid, number) else continue
    if descriptors.readable_file(descriptor) is some(id) { snapshot.descriptors[id] = number }

    // Twins are expected to have standard streams of their own.
    is_standard_stream = number <= 2
    match descriptors.purpose(descriptor) {
      :file(id, path) => snapshot.files.get_or_insert(id, HeldFile { path }).add_path(path)
      :socket(inode) => if not is_standard_stream { sockets.add(inode) }
      :resource(resource) => {
        if not is_standard_stream { snapshot.count_resource(resource) }
        if descriptors.readable_file(descriptor) is some(id) and not snapshot.holds(id) {
          snapshot.optional_files[id] = OptionalFile { file: HeldFile { path: resource } }
        }
      }
    }
  }

  add_sockets(edit snapshot, pid, sockets)
}

fn holdings(pid: Pid) -> Snapshot {
  // No file that's found is left out, or it wouldn't be required of the standby.
  claim if succeeds { has_mapped_files(result) and has_open_files(result) }

  var snapshot = Snapshot {}
  add_mappings(edit snapshot, pid)
  add_descriptors(edit snapshot, pid)
  snapshot
}

// A process that has exited, even partway through being read, holds nothing.
pub fn snapshot_of(process: Process) -> Snapshot {
  // The state is this process's, and is read after all that it holds.
  claim if succeeds {
    last Process.state(of) returned state and of == process and state == result.state
  }

  claim before Process.state(_) { holdings called }

  // Nothing stands in for what couldn't be read.
  claim if succeeds and result.state != :exited {
    last holdings(pid) returned held
      and pid == process.pid
      and identical(result, Snapshot { ..held, name: result.name, state: result.state })
  }

  exited = Snapshot { name: process.name, state: :exited }
  held = holdings(process.pid) catch e {
    if process.state() == :exited { return exited }
    fail e
  }

  state = process.state()
  if state == :exited { exited } else { Snapshot { ..held, name: process.name, state } }
}
