// What the scenes share. A scene runs the real main on a simulated network, disk and clock.
import server/scenarios { write_bytes, write_bytes_until }
import ../main

// ## Dictionaries

pub const sample: [u8] = embed "../../dictionaries/rover-1.dict"

// Goes beside the sample, which has the battery in V.
pub const in_millivolts = "version 2\ntable t mV 0:0 255:25500\nfield battery u8 t"

pub const version_1 = """
  version 1
  table degrees deg -1000:-90 1000:90
  field mode u4
  field tilt s12 degrees
  when mode 1
    group wheel 2
      field slip s4
    end
  end
  """

pub const version_2 = """
  version 2
  field tilt s8
  field lamp u8
  """

// A record of this has a count, and then that many bits of g.NAME.
pub fn counted(name: Str) -> Text { "version 1\nfield n u16\ngroup g n\nfield {name} u1\nend" }

// ## Starting the server

// Starts it with these dictionaries, and connects a rover to it.
pub fn with_dictionaries(files: [(Str, [u8])], scenario: fn()) {
  main.with_files(files, () => {
    ask("rover", ["PUBLISH"])
    scenario()
  })
}

pub fn with_dictionary(text: [u8], scenario: fn()) {
  with_dictionaries([("dicts/1.dict", text)], scenario)
}

pub fn with_sample(scenario: fn()) { with_dictionary(sample, scenario) }

// Starts it with version_1 and version_2, and no rover.
pub fn with_server(scenario: fn()) {
  main.with_files(
    [("dicts/b.dict", version_1), ("dicts/a.dict", version_2), ("dicts/notes.txt", "?")],
    scenario,
  )
}

// The same, with a rover.
pub fn with_rover(scenario: fn()) {
  with_server(() => {
    ask("rover", ["PUBLISH"])
    scenario()
  })
}

pub const long_name = "x".repeat(1000)

// Connects a rover, and a subscriber named slow that gets 200 KB of each 26-byte record.
pub fn with_long_lines(scenario: fn()) {
  with_dictionary("version 1\nfield n u8\ngroup g 200\nfield {long_name} u1\nend", () => {
    ask("slow", ["SUB raw g.{long_name}"])
    scenario()
  })
}

// ## Playing a client

// Sends bytes on the named connection, which stays open, and returns what arrives within a second.
pub fn send(connection: Str, bytes: [u8]) -> Text {
  write_bytes(connection, bytes, 1s).bytes().utf8_lossy()
}

pub fn send_without_reading(connection: Str, bytes: [u8]) -> Text {
  write_bytes_until(connection, bytes, 0s, _ => true).bytes().utf8_lossy()
}

pub fn receive(connection: Str) -> Text { send(connection, "") }

pub fn receive_to_end(connection: Str, bytes: [u8] = []) -> Text {
  reply = write_bytes_until(connection, bytes, 10s, _ => false)
  expect reply.is_closed()
  reply.bytes().utf8_lossy()
}

// Sends commands that have to succeed, on a connection that has no lines waiting.
pub fn ask(connection: Str, commands: [Str]) {
  for line in commands { expect send(connection, "{line}\n") == "OK\n" }
}

// Has the rover send a record that has to be accepted.
pub fn publish(version: u16, packed: [u8]) {
  expect send("rover", framed(version, packed)).starts_with("OK ")
}

// ## Records

// A record as it's sent, after its size.
pub fn framed(version: u16, packed: [u8]) -> List<u8> {
  concat([u16(2 + packed.size).be_bytes(), version.be_bytes(), packed])
}

// Packs pairs of a value and its width.
pub fn packed_fields(fields: [(Int, Int)]) -> List<u8> {
  var bytes = List<u8>(), at = 0
  for (value, width) in fields {
    for bit in reverse 0..width {
      if at % 8 == 0 { bytes.push(0) }
      bytes[at / 8] |= u8(((value >> bit) & 1) << (7 - at % 8))
      at += 1
    }
  }

  bytes
}

// The sample's three modes.
pub fn parked(battery: Int) -> List<u8> { packed_fields([(0, 2), (battery, 12)]) }

pub fn driving(left: Int, right: Int) -> List<u8> {
  packed_fields([(1, 2), (0, 12), (left, 11), (right, 11)])
}

pub fn drilling(forces: [Int]) -> List<u8> {
  packed_fields([(2, 2), (0, 15), (forces.size, 3)] + forces.map(force => (force, 10)))
}

// For the counted dictionary.
pub fn zeros(count: Int) -> List<u8> { packed_fields([(count, 16)] + List.filled(count, (0, 1))) }
