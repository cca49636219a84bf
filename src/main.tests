// These tests run the real main on a simulated network, disk and clock.
import server/scenarios { checkpoint, send_sigterm, write_bytes }
import ./helpers { demo_json }

with scenarios

fn with_server(scenario: fn()) {
  scenarios.run(
    main,
    settings: ["--layout", "layout.json", "--staff", "127.0.0.1:8090"],
    files: [("layout.json", demo_json())],
    scenario,
  )
}

fn ask(question: Str) -> Text {
  write_bytes("staff", "{question}\n", 1s).bytes().utf8_lossy()
}

test "staff can list the belts, and a line that isn't a command closes the connection" {
  with_server(() => {
    expect ask("belts").starts_with("ok 4\neast travel_mm=0\n")

    reply = write_bytes("stranger", "hello\nbelts\n", 1s)
    expect reply.bytes() == "error unknown command\n"
    expect reply.is_closed()
  })
}

test "a shutdown doesn't wait for an idle client" {
  with_server(() => {
    _ = ask("belts")
    since = checkpoint()
    send_sigterm()
    expect since.exit_codes() == [0] and checkpoint().at - since.at < 1000
  })
}
