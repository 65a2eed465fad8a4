const sample = """
  55d0c000-55d0e000 r--p 00002000 fe:00 247278                     /data/street index (deleted)
  Size:                  8 kB
  Rss:                   4 kB
  Swap:                  4 kB
  SwapPss:               2 kB
  VmFlags: rd mr mw me
  7f0000000000-7f0000400000 rw-p 00000000 00:00 0
  Rss:                   0 kB
  Private_Hugetlb:    4096 kB
  ffffffffff600000-ffffffffff601000 --xp 00000000 00:00 0                  [vsyscall]
  """

test "each mapping is read with its counters" {
  expect parse(sample) == [
    Mapping {
      start: 0x55d0c000,
      end: 0x55d0e000,
      offset: 0x2000,
      file: FileId { device: 0xfe00, inode: 247278 },
      path: "/data/street index (deleted)",
      resident_kib: 4,
      swapped_kib: 4,
    },
    Mapping {
      start: 0x7f0000000000,
      end: 0x7f0000400000,
      offset: 0,
      file: none,
      path: "",
      resident_kib: 4096,
    },
    Mapping {
      start: 0xffffffffff600000,
      end: 0xffffffffff601000,
      offset: 0,
      file: none,
      path: "[vsyscall]",
    },
  ]
}

test "a name that isn't UTF-8 doesn't hide a file" {
  [mapping] = parse(concat(["1000-2000 r--s 0 08:01 5 /caf", [0xe9]])) else panic("one mapping")
  expect mapping.file == FileId { device: 0x801, inode: 5 } and mapping.path == "/caf\u{fffd}"
}

test "what can't be understood is refused" {
  expect parse("Rss: 4 kB") fails BadLine { line_number: 1 }
  expect parse("2000-1000 r--p 0 00:00 0") fails BadLine { line_number: 1 }
  expect parse("1000-2000 r--p 0 00:00 0\nRss: lots") fails BadLine { line_number: 2 }
}

test parse_device {
  "fe:00"   => 0xfe00
  "103:02"  => 0x10302
  "00:1a3"  => 0x1000a3
  "1000:00" => none
  "fe"      => none
}

test names_real_file {
  "/data/streets"             => true
  "/data/streets (deleted)"   => true
  "/dev/shm/streets"          => true
  "/SYSVdata/streets"         => true
  "/SYSVOL/streets (deleted)" => true
  "/SYSV00000000 (deleted)"   => false
  "/memfd:cache (deleted)"    => false
  "/dev/zero (deleted)"       => false
  "/dev/zero"                 => false
  "anon_inode:[io_uring]"     => false
  "[heap]"                    => false
  ""                          => false
}

test "a file whose name only begins like one of Linux's own is real" (rest: Text) {
  own = each("/SYSV", "/SYSV0000abcd", "/dev/zero", "/anon_hugepage", "/[aio]", "/secretmem")
  expect names_real_file("{own}{each("", " ")}{rest}/streets{each("", " (deleted)")}")
}
