// What Stet's file calls can't read from /proc. kernel.c answers the port.
import glue
import ./process { Pid }

pub type PageSize = Int where 4096 <= it <= 1 << 30

pub port Kernel {
  page_size() readonly -> PageSize

  // Fills `entries` from /proc/PID/pagemap, starting at a page of the process's address space.
  // This looks at page tables, and brings no page into memory.
  read_pagemap(pid: Pid, first_page: Size, edit entries: [u64]) readonly fails glue.LibraryError
}
