// Plays an analyst, in scenes that run the real main on a simulated network and clock.
import json
import server/scenarios { write_bytes }
import ./drafts
import ./main
import ./request { Count }

pub fn with_server(scenario: fn()) {
  scenarios.run(main.main, settings: ["--listen", "127.0.0.1:8090"], scenario)
}

// Sends text on the named connection, which stays open, and returns the frames that come back.
pub fn send(text: [u8], connection: Str = "a") -> List<Text> {
  write_bytes(connection, text, 1s).bytes().utf8_lossy().lines().map(line => copy line)
}

// Listens for a moment, without sending anything.
pub fn is_closed(connection: Str = "a") -> Bool { write_bytes(connection, "", 100ms).is_closed() }

// The frames that answer a table of one count, if that isn't small.
pub fn unblanked(count: Count, region: Str = "Elk") -> List<Text> {
  name = `"region":` + json.quote(region)
  labels = `"rows":["row 0","Total"],"columns":["column 0","Total"]`
  [
    `{"frame":"public",` + "{name},{labels},\"cells\":[[{count},{count}],[{count},{count}]]}",
    `{"frame":"internal",` + name + `,"minimum":5,"blanks":[]}`,
  ]
}

// Sends a line with a table behind it. Expects just one error frame for the line, and the table to
// be answered. Returns the error's message.
pub fn refusal_of(line: [u8]) -> Text {
  frames = send(concat([line, next_table()]))
  expect frames[1..] == unblanked(8, "Fox") and not is_closed()
  message_of(frames[0])
}

// The same, but expects the connection to be closed after the error frame.
pub fn closing_refusal_of(line: [u8]) -> Text {
  reply = write_bytes("a", concat([line, next_table()]), 1s)
  frames = reply.bytes().utf8_lossy()
  expect frames.count("\n") == 1 and reply.is_closed()
  message_of(frames.trim_suffix("\n"))
}

fn next_table() -> Text { drafts.table([[8]], "Fox").line() }

fn message_of(frame: Str) -> Text {
  message = json.parse(frame).at("message").text()
  expect frame == `{"frame":"error","message":` + json.quote(message) + "}"
  message
}
