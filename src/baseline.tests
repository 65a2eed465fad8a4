import codec
import sim
import system { FakeDisk }
import ./fake_proc { FakeFile, FakeKernel }
import ./samples { streets, with_streets }

with Fs, Disk, FileInfo, FileControl = FakeDisk.new(), Kernel = FakeKernel {}

fn sample(pid: process.Pid) -> Baseline {
  fake_proc.set_boot("first")
  Baseline {
    process: fake_proc.start(pid),
    boot: this_boot(),
    saved_at: Moment.from_seconds(1_799_314_200),
    uptime: Kernel.uptime(),
    snapshot: with_streets(:shared),
    stamps: Map.of_pairs([(streets, FakeFile {}.stamp())]),
  }
}

test "a baseline replaces an earlier one, and only its owner may read it" {
  save("busy", sample(1))
  file_details.chmod("busy", 0o644)
  save("busy", sample(2))
  expect encode(load("busy", none, none)) == encode(sample(2))
  expect file_details.metadata("busy", follow: false)?.mode == 0o600
}

// One baseline as two earlier builds wrote it: with `Snapshot.cache`, and then with `lengths` too.
const with_cache =
  "c3RhbmRieS13YXJtIGJhc2VsaW5lAAqGHAAxFHImQXEuoZPRHABg1x0UHgD2unt3ZAZigwUHqmuDpgoAAYN0DcYq"
    + "rOXgGVPvQQFFZmlyc3SJ3zClSsdKbXFHdXd+uIl4xSfPRmxvb2t1cGDAMqNggv9g4NEAAGKDBQeqa4OmCgABgy8+"
    + "2aexyYJWgc63oQIkH8CQAwBiAIT/YNFqaK4s4AAAAAdgTS9kYXRhL3N0cmVldHPgYGCD3zBilMreSGxvb2spIHVw"
    + "ARkJA5J+AssXSlVro1DQExV3Nck7K+7h0neU5qOas15KVpp8"

const with_cache_and_lengths =
  "c3RhbmRieS13YXJtIGJhc2VsaW5lAAqGHAAxFHImQXEuoZPRHABg1x0UHgD2unt3ZAZigwUHqmuDpgoAAYN0DcYq"
    + "rOXgGVPvQQFFZmlyc3SK3zBXRKVKx0ptcUd1d364iXjFJ89GbG9va3VwYGDAMqNggv9g4NEAAGKDBQeqa4OmCgAB"
    + "gy8+2aexyYJWgc63oQIkH8CQAwBiAIT/YNFqaK4s4AAAAAdgTS9kYXRhL3N0cmVldHPgYGCD3zBilMreSGxvb2sp"
    + "IHVwARkJA6Hzpi8Efv+n172HB/RRqsremqR4KMNicKk/csSUvSr1"

test "a baseline from an earlier build still loads" {
  encoded = each(with_cache, with_cache_and_lengths)
  Fs.files["busy"] = codec.from_base64(encoded) else panic("it's base64")
  snapshot = samples.holding(streets, samples.mapped("/data/streets", 3, :shared))
  expected = encode(Baseline { ..sample(1), snapshot })
  expect encode(load("busy", none, none)) == expected
}

test "a baseline that's cut short, added to or changed at any byte is refused" {
  whole = encode(sample(1))
  for at in 0..whole.size {
    var changed = whole
    changed[at] ^= 1 << (at % 8)
    for contents in [copy whole[..at], changed, whole + whole[at..]] {
      Fs.files["busy"] = contents
      reason: Refusal = if contents.starts_with(first_line) { :damaged } else { :not_baseline }
      expect load("busy", none, none) fails Refusal(given) and given == reason
    }
  }
}

test "a damaged baseline may be replaced, and no other file" {
  Fs.files["busy"] = encode(sample(1))[..50]
  save("busy", sample(1))

  text = each("", "12 High Street\n", "standby-warm baseline\n")
  io.save("streets", text)
  expect save("streets", sample(1)) fails :not_baseline
  expect io.read_text("streets") == text
}

test "a baseline is refused once it's too old, and after a reboot" {
  save("busy", sample(1))
  Kernel.since_boot += 1h
  expect load("busy", none, 1h).process.pid == 1 and load("busy", none, none).process.pid == 1
  expect load("busy", none, 1h - 1us) fails :too_old
  fake_proc.set_boot("second")
  expect load("busy", none, none) fails :other_boot
}

test "the saved process can't be the standby under any name, but a later one with its ID can" {
  save("busy", sample(1))
  fake_proc.set_stat(1, fake_proc.stat_line("S").replace("look", each("look", "renamed")))
  expect load("busy", process.find(1), none) fails :of_standby
  fake_proc.set_stat(1, fake_proc.stat_line("S", start_time: 778))
  expect load("busy", process.find(1), none).process.pid == 1
}

test "a save that fails or is killed leaves a whole baseline" {
  earlier = sample(1)
  later = sample(2)
  save("busy", earlier)
  wholes = [encode(earlier), encode(later)]
  always(
    () => Fs.files.get("busy") is some(contents) and wholes.has(contents),
    () => {
      simulate(() => sim.with_crashes(() => {
        save("busy", later) catch _ {}
      }))

      Disk.restart(Sim.below(9))
    },
  )
}
