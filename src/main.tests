// These tests run the real main on a simulated network and clock.
import tasks
import server/scenarios { checkpoint, send_sigterm, write_bytes }

fn with_server(scenario: fn()) {
  scenarios.run(main, settings: ["--listen", "127.0.0.1:8090"], scenario)
}

// Sends text on the named connection, which stays open, and returns the frames that come back.
fn send(connection: Str, text: Str) -> List<Text> {
  write_bytes(connection, text, 1s).bytes().utf8_lossy().lines().map(line => copy line)
}

// The line for a table of one count, with a minimum of 5.
fn one_count(region: Str, count: Int) -> Text {
  `{"region":"` + region + `","minimum":5,"rows":["a"],"columns":["b"],"counts":[[` + "{count}]]}\n"
}

fn public_frame(region: Str, figure: Str) -> Text {
  `{"frame":"public","region":"`
    + region
    + `","rows":["a","Total"],"columns":["b","Total"],`
    + `"cells":`
    + "[[{figure},{figure}],[{figure},{figure}]]}"
}

test "tables come back in order, with totals, and with small counts blank" with scenarios {
  with_server(() => {
    expect send("a", one_count("Elk", 4) + one_count("Fox", 5) + one_count("Owl", 0))
      == [public_frame("Elk", "null"), public_frame("Fox", "5"), public_frame("Owl", "0")]
  })
}

test "a table that isn't valid is refused, and the stream goes on" with scenarios {
  (good, bad, message) = each(
    (`"minimum":5,`, "", "minimum"),
    (`"minimum":5`, `"minimum":0`, "minimum"),
    (`"minimum":5`, `"minimum":5,"minimun":9`, "minimun"),
    ("[[7]]", "[[-7]]", "counts[0][0]"),
    ("[[7]]", "[[7.5]]", "counts[0][0]"),
    ("[[7]]", "[[1000000001]]", "counts[0][0]"),
    ("[[7]]", "[[7,7]]", "a number for each column"),
    ("[[7]]", "[]", "a list for each row"),
    (`["a"]`, "[]", "1 to 1000 labels"),
    (`["b"]`, `[" TOTAL"]`, "the server adds the totals"),
    (`"Elk"`, `""`, "region"),
  )
  with_server(() => {
    frames = send("a", one_count("Elk", 7).replace(good, bad) + one_count("Fox", 8))
    expect frames.size == 2
    expect frames[0].starts_with(`{"frame":"error",`) and frames[0].contains(message)
    expect frames[1] == public_frame("Fox", "8")
  })
}

test "a line that isn't JSON closes the connection" with scenarios {
  with_server(() => {
    reply = write_bytes("a", "hello\n" + one_count("Elk", 7), 1s)
    expect reply.bytes().starts_with(`{"frame":"error",`)
    expect reply.bytes().count(byte => byte == '\n') == 1
    expect reply.is_closed()
  })
}

test "analysts who send at once each get their own table" with scenarios {
  with_server(() => {
    replies = simulate(only: [], () => {
      tasks.map_index(3, i => send("analyst-{i}", one_count("Town {i}", 10 + i)))
    })

    for i, reply in replies { expect reply == [public_frame("Town {i}", "{10 + i}")] }
  })
}

test "a shutdown doesn't wait for an idle analyst" with scenarios {
  with_server(() => {
    expect send("a", one_count("Elk", 7)) == [public_frame("Elk", "7")]
    since = checkpoint()
    send_sigterm()
    expect since.exit_codes() == [0]
    expect checkpoint().at - since.at < 1000
  })
}
