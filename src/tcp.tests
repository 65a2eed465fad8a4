const tables = """
    sl  local_address rem_address   st tx_queue rx_queue tr tm->when retrnsmt   uid  timeout inode
     0: 0100007F:1F90 0100007F:C001 01 00000000:00000000 00:00000000 00000000     0        0 11 1
     1: 0200000A:C002 0500000A:1538 01 00000000:00000000 00:00000000 00000000     0        0 12 1
     2: 0200000A:C003 0500000A:1538 08 00000000:00000000 00:00000000 00000000     0        0 13 1
    sl  local_address remote_address st tx_queue rx_queue tr tm->when retrnsmt   uid  timeout inode
     0: 00000000000000000000000001000000:1F90 00000000000000000000000000000000:0000 0A 0 0 0 0 0 14
     1: 0000000000000000FFFF00000200000A:C004 0000000000000000FFFF00000500000A:1538 01 0 0 0 0 0 15

  """

test "listeners and live outgoing connections are described, and no others" {
  found = roles(tables) else panic("the tables are valid")
  expect found.map((inode, role) => "{inode} {role.description() else "-"}") == [
    "11 -",
    "12 TCP connection to 10.0.0.5:5432",
    "13 -",
    "14 TCP listener on [::1]:8080",
    "15 TCP connection to 10.0.0.5:5432",
  ]
}

test "a table that can't be understood is refused" {
  expect roles("0: 0100007F:1F90") is none
  expect roles("0: 01007F:1F90 0100007F:C001 01 0 0 0 0 0 11") is none
}
