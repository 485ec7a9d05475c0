// How the server treats its connections: streams, analysts who send at once, time limits and
// shutdown. frames.tests and refusal.tests have what it says.
import tasks
import server/scenarios { checkpoint, send_sigterm, wait, write_bytes }
import ./analyst { is_closed, send, unblanked, with_server }
import ./drafts { elk_valley, table }
import ./request { Count }

// Sends a table whose reply is more than the network will hold, and reads none of that.
fn send_without_reading() {
  _ = scenarios.write_bytes_until("a", table([List.filled(1000, 1)]).line(), 0s, _ => true)
}

test "tables come back in order, however the stream is split" with scenarios {
  stream = table([[9]]).line() + table([[5]], "Fox").line() + table([[0]], "Owl").line()
  cut = each(0, 30, 100)
  with_server(() => {
    expect send(stream[..cut]) + send(stream[cut..])
      == unblanked(9) + unblanked(5, "Fox") + unblanked(0, "Owl")
  })
}

test "analysts who send at once each get their own table" with scenarios {
  with_server(() => {
    replies = simulate(only: [], () => {
      tasks.map_index(3, i => send(table([[Count(10 + i)]], "Town {i}").line(), "analyst-{i}"))
    })

    for i, reply in replies { expect reply == unblanked(Count(10 + i), "Town {i}") }
  })
}

test "analysts who send sets at once each get their own" with scenarios {
  with_server(() => {
    alone = send(elk_valley().line())
    replies = simulate(only: [], () => tasks.map_index(3, i => {
      send(elk_valley().line().replace("Elk", "Town {i}"), "analyst-{i}")
    }))

    for i, reply in replies {
      expect reply == alone.map(frame => frame.replace("Elk", "Town {i}"))
    }
  })
}

test "a connection is closed after 60 seconds of silence, and no sooner" with scenarios {
  // It's silent from the start, in the middle of a table, or after one.
  sent = each("", table([[7]]).line()[..30], table([[7]]).line())
  with_server(() => {
    _ = write_bytes("a", sent, 100ms)
    wait(59s)
    expect not is_closed()
    wait(2s)
    expect is_closed()
  })
}

test "a connection stays open for as long as the analyst keeps sending" with scenarios {
  stream = table([[7]]).line() + table([[8]], "Fox").line()
  with_server(() => {
    var frames = List<Text>()
    for piece in stream.bytes.chunks(40) {
      wait(58s)
      frames.extend(send(piece.utf8_lossy()))
    }

    expect frames == unblanked(7) + unblanked(8, "Fox")
  })
}

test "an analyst who doesn't read for 60 seconds is dropped, and no sooner" with scenarios {
  (pause, is_dropped) = each((59s, false), (61s, true))
  with_server(() => {
    send_without_reading()
    wait(pause)
    reply = write_bytes("a", "", 1s)
    expect reply.is_closed() == is_dropped
    expect (reply.bytes().count(byte => byte == '\n') == 2) != is_dropped
  })
}

test "a shutdown waits about 20 seconds for an analyst who doesn't read" with scenarios {
  with_server(() => {
    send_without_reading()
    wait(1s)
    since = checkpoint()
    send_sigterm()
    expect since.exit_codes() == [0]
    expect 19_000 <= checkpoint().at - since.at <= 20_000
  })
}

test "no count is logged, whether its table is answered or refused" with scenarios {
  with_server(() => {
    since = checkpoint()
    _ = send(
      table([[7654321]]).line() + table([[7]]).line().replace("7", "-7654321") + "[7654321\n"
    )
    send_sigterm()
    expect since.places_reached("7654321").is_empty()
  })
}

test "a shutdown doesn't wait for an idle analyst" with scenarios {
  with_server(() => {
    expect send(table([[7]]).line()) == unblanked(7)
    since = checkpoint()
    send_sigterm()
    expect since.exit_codes() == [0]
    expect checkpoint().at - since.at < 1000
  })
}
