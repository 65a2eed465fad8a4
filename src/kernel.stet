// What Stet's file calls can't read of a process or its files. kernel.c answers the port.
import glue
import ./process { Pid }
import ./snapshot { FileId }

pub type PageSize = Int where 4096 <= it <= 1 << 30

// What /proc/PID/fd/NUMBER leads to, and how the process had that same file open.
pub data Descriptor {
  target: List<u8>,  // the link's text: a path, or a name such as pipe:[123]
  can_read: Bool,
  can_write: Bool,
  mode: u32,
  device: u64,
  inode: u64,
}

// What may tell a file from a later one that's given its inode. Renaming or writing changes
// neither.
pub data Stamp {
  file_system: u32,   // its type, as statfs gives it
  handle: List<u8>?,  // from name_to_handle_at
  birth: Int?,        // in nanoseconds, or none if a file made now could have the same
}

pub data PageRun { first: Size, end: Size }

pub port Kernel {
  page_size() readonly -> PageSize

  // The time since boot, including any that the machine spent asleep.
  uptime() readonly -> Duration

  // Whether any process has this ID, even one that /proc hides. No signal is sent to find out.
  has_process(pid: Pid) readonly -> Bool

  // Returns the ID of its process group, even if /proc won't let it be read. That's none if it has
  // gone, or if the group has no ID in this PID namespace.
  group_of(pid: Pid) readonly -> Int?

  // The inode of /proc/PID/ns/ipc, or 1 if the kernel has no such namespaces.
  ipc_namespace(pid: Pid) readonly -> u32 fails glue.LibraryError

  // Fills `entries` from /proc/PID/pagemap, starting at a page of the process's address space.
  // This looks at page tables, and brings no page into memory.
  read_pagemap(pid: Pid, first_page: Size, edit entries: [u64]) readonly fails glue.LibraryError

  // Returns as soon as the process is charged more CPU time, as it is when a thread of it goes to
  // sleep, or else at the limit. The process can't tell.
  await_pause(pid: Pid, limit: Duration) readonly

  // Returns none if it has been closed, or is of a folder in /proc that has gone. What it leads to
  // isn't opened, since that could take data from a pipe or break a lease.
  descriptor(pid: Pid, number: Int) readonly -> Descriptor? fails glue.LibraryError

  // Returns the text of a link in /proc, or none if it can't be read.
  link_target(path: [u8]) readonly -> List<u8>?

  // Returns none unless the path can be followed to this device and inode. The file isn't opened.
  stamp(path: [u8], id: FileId) readonly -> Stamp? fails glue.LibraryError

  // Returns the size in bytes of the file at this path, or none unless it's a regular file with
  // this device and inode. The file isn't opened.
  file_size(path: [u8], id: FileId) readonly -> Int? fails glue.LibraryError

  // Returns the pages of the file at this path that are in the page cache, and loads none. It finds
  // no page if that's another file, or if Linux won't show them. It opens the file, which breaks
  // any write lease on it, and then it returns none.
  cached_runs(path: [u8], id: FileId) readonly -> List<PageRun>? fails glue.LibraryError
}
