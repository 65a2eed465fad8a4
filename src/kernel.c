// The C side of kernel.stet. It runs with no sandbox, so it's kept to plain reads of /proc, and
// leaves their meaning to the Stet code.
// cc:
#define _GNU_SOURCE
#define _FILE_OFFSET_BITS 64
#include "stet.h"
#include <errno.h>
#include <fcntl.h>
#include <inttypes.h>
#include <stdio.h>
#include <string.h>
#include <unistd.h>

static int64_t kernel_page_size(void) { return sysconf(_SC_PAGESIZE); }

static StetOutcome kernel_read_pagemap(int64_t pid, int64_t first_page, U64List entries,
                                       StetOutcome ok(void)) {
  char path[64];
  snprintf(path, sizeof path, "/proc/%" PRId64 "/pagemap", pid);
  int file = open(path, O_RDONLY | O_CLOEXEC);
  if (file < 0) return stet_fail("%s: %s", path, strerror(errno));

  size_t size = entries.size * sizeof *entries.data;
  ssize_t got = pread(file, entries.data, size, first_page * (off_t)sizeof *entries.data);
  int error = errno;
  close(file);
  if (got < 0) return stet_fail("%s: %s", path, strerror(error));
  if ((size_t)got != size) return stet_fail("%s: it ended early", path);
  return ok();
}
