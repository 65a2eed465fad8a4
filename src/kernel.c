// The C side of kernel.stet. It runs with no sandbox, so it's kept to plain reads, and
// leaves their meaning to the Stet code.
// cc:
#ifndef _GNU_SOURCE
#define _GNU_SOURCE
#endif
#define _FILE_OFFSET_BITS 64
#include "stet.h"
#include <errno.h>
#include <fcntl.h>
#include <inttypes.h>
#include <limits.h>
#include <linux/fs.h>
#include <linux/magic.h>
#include <stdio.h>
#include <string.h>
#include <sys/ioctl.h>
#include <sys/mman.h>
#include <sys/stat.h>
#include <sys/vfs.h>
#include <time.h>
#include <unistd.h>

static int64_t kernel_page_size(void) { return sysconf(_SC_PAGESIZE); }

static int64_t kernel_uptime(void) {
  struct timespec now;
  clock_gettime(CLOCK_BOOTTIME, &now);
  return (int64_t)now.tv_sec * 1000000 + now.tv_nsec / 1000;
}

static void kernel_await_pause(int64_t pid, int64_t limit) {
  clockid_t clock;
  struct timespec first, now;
  if (clock_getcpuclockid(pid, &clock) != 0 || clock_gettime(clock, &first) != 0) return;
  for (int64_t end = kernel_uptime() + limit; kernel_uptime() < end;) {
    if (clock_gettime(clock, &now) != 0 || now.tv_nsec != first.tv_nsec) return;
  }
}

static bool kernel_has_process(int64_t pid) { return getpgid(pid) >= 0 || errno != ESRCH; }

static IntOrNone kernel_group_of(int64_t pid) {
  pid_t group = getpgid(pid);
  return (IntOrNone){.is_some = group > 0, .value = group};
}

static StetOutcome kernel_ipc_namespace(int64_t pid, StetOutcome ok(uint32_t result)) {
  char path[64];
  snprintf(path, sizeof path, "/proc/%" PRId64 "/ns/ipc", pid);
  struct stat found;
  if (stat(path, &found) == 0) return ok(found.st_ino);
  return errno == ENOENT ? ok(1) : stet_fail("%s: %s", path, strerror(errno));
}

static StetOutcome kernel_read_pagemap(int64_t pid, int64_t first_page, U64List entries,
                                       StetOutcome ok(void)) {
  char path[64];
  snprintf(path, sizeof path, "/proc/%" PRId64 "/pagemap", pid);
  int file = open(path, O_RDONLY | O_CLOEXEC);
  if (file < 0) return stet_fail("%s: %s", path, strerror(errno));

  size_t size = entries.size * sizeof *entries.data;
  ssize_t got = pread(file, entries.data, size, first_page * (off_t)sizeof *entries.data);
  int error = errno;
  close(file);
  if (got < 0) return stet_fail("%s: %s", path, strerror(error));
  if ((size_t)got != size) return stet_fail("%s: it ended early", path);
  return ok();
}

// Linux takes all of this from one open file. It gives no inode before 5.14.
typedef struct {
  unsigned flags;
  int mount;
  uint64_t inode;
} Fdinfo;

// Returns false, with errno set, if it couldn't be read.
static bool read_fdinfo(const char *path, Fdinfo *info) {
  int file = open(path, O_RDONLY | O_CLOEXEC);
  if (file < 0) return false;
  char text[256] = {0};
  int error = read(file, text, sizeof text - 1) < 0 ? errno : EBADMSG;
  close(file);
  errno = error;
  return sscanf(text, "pos: %*d flags: %o mnt_id: %d ino: %" SCNu64, &info->flags, &info->mount,
                &info->inode) >= 2;
}

// Returns the flags that a process has opened the pinned file with, or -1 with errno set. That's
// ENOENT if the descriptor has been closed, even if its number is now another file's.
static int flags_of(int64_t pid, int64_t number, int pinned, struct stat file) {
  char path[64];
  Fdinfo ours = {0}, theirs = {0};
  snprintf(path, sizeof path, "/proc/self/fdinfo/%d", pinned);
  if (!read_fdinfo(path, &ours)) return -1;
  snprintf(path, sizeof path, "/proc/%" PRId64 "/fdinfo/%" PRId64, pid, number);
  if (!read_fdinfo(path, &theirs)) return -1;

  bool is_same = theirs.mount == ours.mount && theirs.inode == ours.inode;
  if (is_same && theirs.inode == 0) {
    struct stat again;
    snprintf(path, sizeof path, "/proc/%" PRId64 "/fd/%" PRId64, pid, number);
    if (stat(path, &again) != 0) return -1;
    is_same = again.st_dev == file.st_dev && again.st_ino == file.st_ino;
  }

  errno = ENOENT;
  return is_same ? (int)theirs.flags : -1;
}

static bool is_in_proc(int pinned) {
  struct statfs system;
  return fstatfs(pinned, &system) == 0 && system.f_type == PROC_SUPER_MAGIC;
}

// How a look at a descriptor ended. Any other value is the errno of a failure.
enum { FOUND = 0, CLOSED = -1 };

static int describe_pinned(int64_t pid, int64_t number, int pinned, Descriptor *found) {
  char own_path[64], target[PATH_MAX];
  snprintf(own_path, sizeof own_path, "/proc/self/fd/%d", pinned);
  struct stat file;
  ssize_t size = fstat(pinned, &file) == 0 ? readlink(own_path, target, sizeof target) : -1;
  if (size < 0 && errno != ENOENT) return errno;

  // Some folders of a process that has gone can't be looked at, even while they're open.
  if (size < 0) return is_in_proc(pinned) ? CLOSED : ENOENT;

  // These are no files, and the fdinfo of one such as a large epoll would hold the process up.
  bool is_anonymous = size >= 11 && memcmp(target, "anon_inode:", 11) == 0;
  int flags = is_anonymous ? O_RDWR : flags_of(pid, number, pinned, file);
  if (flags < 0) return errno == ENOENT ? CLOSED : errno;

  int access = flags & O_PATH ? -1 : flags & O_ACCMODE;
  *found = (Descriptor){
    .target = stet_bytes(target, size),
    .can_read = access == O_RDONLY || access == O_RDWR,
    .can_write = access == O_WRONLY || access == O_RDWR,
    .mode = file.st_mode,
    .device = file.st_dev,
    .inode = file.st_ino,
  };
  return FOUND;
}

// A descriptor counts as closed if it's gone before it's pinned, if it's gone or is another file's
// before its flags are read, or if it's of a folder in /proc whose process has gone.
static StetOutcome kernel_descriptor(int64_t pid, int64_t number,
                                     StetOutcome ok(DescriptorOrNone result)) {
  char path[64];
  snprintf(path, sizeof path, "/proc/%" PRId64 "/fd/%" PRId64, pid, number);

  // O_PATH pins the file without opening it, so its name and its identity go together even if the
  // process reuses the number meanwhile.
  int pinned = open(path, O_PATH | O_CLOEXEC);
  if (pinned < 0 && errno == ENOENT) return ok((DescriptorOrNone){.is_some = false});
  if (pinned < 0) return stet_fail("%s: %s", path, strerror(errno));

  Descriptor found;
  int ending = describe_pinned(pid, number, pinned, &found);
  close(pinned);
  if (ending == FOUND) return ok((DescriptorOrNone){.is_some = true, .value = found});
  if (ending == CLOSED) return ok((DescriptorOrNone){.is_some = false});
  return stet_fail("%s: %s", path, strerror(ending));
}

static BytesOrNone kernel_link_target(Bytes path) {
  char name[PATH_MAX], target[PATH_MAX];
  snprintf(name, sizeof name, "%.*s", (int)path.size, path.data);
  ssize_t size = readlink(name, target, sizeof target);
  if (size < 0) return (BytesOrNone){.is_some = false};
  return (BytesOrNone){.is_some = true, .value = stet_bytes(target, size)};
}

// Whether the last call failed for want of something here, and so says nothing about the file.
static bool is_own_failure(void) { return errno == EMFILE || errno == ENFILE || errno == ENOMEM; }

// Returns the descriptor if it's of this file. Otherwise it closes it, and returns -1.
static int only_if_of(int file, FileId id) {
  struct stat found;
  if (file < 0) return -1;
  bool is_it = fstat(file, &found) == 0 && found.st_dev == id.device && found.st_ino == id.inode;
  if (is_it) return file;
  close(file);
  errno = ENOENT;
  return -1;
}

static int pin(Bytes path, FileId id) {
  char name[PATH_MAX];
  snprintf(name, sizeof name, "%.*s", (int)path.size, path.data);
  return only_if_of(open(name, O_PATH | O_CLOEXEC), id);
}

// Files get their times from the coarse clock, so all that are made in one tick of it are alike.
static IntOrNone birth_of(int pinned) {
  struct timespec now;
  clock_gettime(CLOCK_REALTIME_COARSE, &now);
  struct statx found = {0};
  bool is_given = statx(pinned, "", AT_EMPTY_PATH, STATX_BTIME, &found) == 0 &&
                  (found.stx_mask & STATX_BTIME) && found.stx_btime.tv_sec > 0;
  struct statx_timestamp born = found.stx_btime;
  bool is_past = born.tv_sec < now.tv_sec ||
                 (born.tv_sec == now.tv_sec && born.tv_nsec > 0 && born.tv_nsec < now.tv_nsec);
  if (!is_given || !is_past) return (IntOrNone){.is_some = false};
  return (IntOrNone){.is_some = true, .value = born.tv_sec * 1000000000 + born.tv_nsec};
}

static StetOutcome kernel_stamp(Bytes path, FileId id, StetOutcome ok(StampOrNone result)) {
  int pinned = pin(path, id);
  if (pinned < 0 && is_own_failure()) return stet_fail("can't look at a file: %s", strerror(errno));
  if (pinned < 0) return ok((StampOrNone){.is_some = false});

  Stamp stamp = {.birth = birth_of(pinned)};
  struct statfs system;
  if (fstatfs(pinned, &system) == 0) stamp.file_system = system.f_type;

  union {
    struct file_handle handle;
    char room[sizeof(struct file_handle) + MAX_HANDLE_SZ];
  } given = {.handle.handle_bytes = MAX_HANDLE_SZ};
  int mount;
  if (name_to_handle_at(pinned, "", &given.handle, &mount, AT_EMPTY_PATH) == 0) {
    stamp.handle.is_some = true;
    stamp.handle.value = stet_bytes(given.handle.f_handle, given.handle.handle_bytes);
  }

  close(pinned);
  return ok((StampOrNone){.is_some = true, .value = stamp});
}

static StetOutcome kernel_file_size(Bytes path, FileId id, StetOutcome ok(IntOrNone result)) {
  int pinned = pin(path, id);
  if (pinned < 0 && is_own_failure()) return stet_fail("can't look at a file: %s", strerror(errno));
  if (pinned < 0) return ok((IntOrNone){.is_some = false});

  struct stat file = {0};
  bool is_regular = fstat(pinned, &file) == 0 && S_ISREG(file.st_mode);
  close(pinned);
  return ok((IntOrNone){.is_some = is_regular, .value = file.st_size});
}

// Opening or mapping anything else could set off a driver, or reserve huge pages.
static bool has_page_cache(int pinned) {
  struct stat file;
  struct statfs system;
  if (fstat(pinned, &file) != 0 || fstatfs(pinned, &system) != 0) return false;
  uint32_t type = system.f_type;
  return S_ISBLK(file.st_mode) || (S_ISREG(file.st_mode) && file.st_size > 0 &&
         type != PROC_SUPER_MAGIC && type != SYSFS_MAGIC && type != HUGETLBFS_MAGIC);
}

// A copy of a twin's own descriptor won't do, since it would keep the twin's locks and leases alive
// after the twin had closed it.
static int open_pinned(int pinned) {
  char path[64];
  snprintf(path, sizeof path, "/proc/self/fd/%d", pinned);
  int flags = O_RDONLY | O_NONBLOCK | O_CLOEXEC;
  int file = open(path, flags | O_NOATIME);
  return file < 0 && errno == EPERM ? open(path, flags) : file;
}

// Sets the low bit of a byte for each page that's cached. The mapping can't load any.
static bool look_in_cache(int file, int64_t first, int64_t count, unsigned char *cached) {
  size_t size = count * kernel_page_size();
  void *mapping = mmap(NULL, size, PROT_NONE, MAP_PRIVATE, file, first * kernel_page_size());
  if (mapping == MAP_FAILED) return false;
  bool has_looked = mincore(mapping, size, cached) == 0;
  munmap(mapping, size);
  return has_looked;
}

// Returns false, with errno set, if it couldn't look at the whole file.
static bool add_cached_runs(int file, PageRunList *runs) {
  unsigned char cached[32768];
  int64_t page_size = kernel_page_size(), chunk = sizeof cached;

  // To a user who neither owns a file nor may write it, mincore says that every page is cached.
  // That shows in a page far past the end.
  if (!look_in_cache(file, (INT64_C(1) << 62) / page_size, 1, cached)) return false;
  if (cached[0] & 1) return true;

  struct stat found;
  if (fstat(file, &found) != 0) return false;
  uint64_t size = found.st_size;
  if (S_ISBLK(found.st_mode) && ioctl(file, BLKGETSIZE64, &size) != 0) return false;

  int64_t end = (size + page_size - 1) / page_size;
  for (int64_t first = 0; first < end; first += chunk) {
    int64_t count = end - first < chunk ? end - first : chunk;
    if (!look_in_cache(file, first, count, cached)) return false;
    for (int64_t at = 0; at < count; at++) {
      int64_t start = at;
      while (at < count && (cached[at] & 1)) at++;
      if (at > start) stet_push(runs, ((PageRun){.first = first + start, .end = first + at}));
    }
  }

  return true;
}

static StetOutcome kernel_cached_runs(Bytes path, FileId id,
                                      StetOutcome ok(PageRunListOrNone result)) {
  PageRunList runs = {0};
  int pinned = pin(path, id), file = -1;
  bool is_done = pinned >= 0, is_leased = false;
  if (is_done && has_page_cache(pinned)) {
    file = open_pinned(pinned);
    is_leased = file < 0 && errno == EWOULDBLOCK;
    is_done = file >= 0 && add_cached_runs(file, &runs);
  }

  int error = !is_done && is_own_failure() ? errno : 0;
  if (file >= 0) close(file);
  if (pinned >= 0) close(pinned);
  if (error) return stet_fail("can't look at a file's cache: %s", strerror(error));
  return ok((PageRunListOrNone){.is_some = !is_leased, .value = runs});
}
