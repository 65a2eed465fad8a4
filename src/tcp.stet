// Parses /proc/PID/net/tcp and tcp6, to tell what each of a process's sockets is for.
import addr { Endpoint }
import codec

pub type Role =
  | listener(Endpoint)
  | outgoing(peer: Endpoint)
  | incoming  // from a client, which a standby isn't expected to have
  | inactive  // not yet connected, or hung up on

const established = 0x01
const listening = 0x0a

data Row { local: Endpoint, remote: Endpoint, state: Int, inode: u64 }

// Reads "0100007F:1F90" as 127.0.0.1:8080. Each four bytes of an address are little-endian.
fn parse_endpoint(text: [u8]) -> Endpoint? {
  (address_digits, port_digits) = text.cut(':')
  words = try codec.from_hex(address_digits)
  var bytes = List<u8>()
  for word in words.chunks(4) { bytes.append(word.reversed()) }
  address = try addr.from_bytes(bytes)
  Endpoint { address: address.unmapped(), port: try u16.of(try (try port_digits).parse_digits(16)) }
}

fn parse_row(line: [u8]) -> Row? {
  [_, local, remote, state, _, _, _, _, _, inode, ..] = line.words().list() else return none
  Row {
    local: try parse_endpoint(local),
    remote: try parse_endpoint(remote),
    state: try state.parse_digits(16),
    inode: try inode.to_u64(),
  }
}

// Returns each socket's role by its inode, or none if a line of the tables can't be understood.
pub fn roles(tables: [u8]) -> Map<u64, Role>? {
  var rows = List<Row>()
  for line in tables.split('\n') {
    is_heading = line.trim().starts_with("sl")
    if not line.is_empty() and not is_heading { rows.push(try parse_row(line)) }
  }

  served_ports = Set.of(rows.filter(row => row.state == listening).map(row => row.local.port))
  var by_inode = Map<u64, Role>()
  for row in rows {
    by_inode[row.inode] = if row.state == listening {
      :listener(row.local)
    } else if served_ports.has(row.local.port) {
      :incoming
    } else if row.state == established {
      :outgoing(row.remote)
    } else {
      :inactive
    }
  }

  by_inode
}

// Returns what a socket is paired by, or none if it isn't paired.
pub fn Role.description(self) -> Text? {
  match self {
    :listener(local) => "TCP listener on {local}"
    :outgoing(peer) => "TCP connection to {peer}"
    :incoming | :inactive => none
  }
}
