// These tests run the real main on a simulated network, disk and clock.
import tasks
import server/scenarios {
  checkpoint, power_loss, send_sigterm, set_disk_fault, start, udp_connect_to, wait, write_bytes,
}
import ./helpers { demo_json }

with scenarios

const arguments: List<Text> = [
  "--layout", "layout.json", "--controllers", "127.0.0.1:9000", "--staff", "127.0.0.1:8090",
]

fn with_server(secrets: [Text] = [], scenario: fn()) { with_layout(demo_json(), secrets, scenario) }

fn with_layout(layout_json: Str, secrets: [Text], scenario: fn()) {
  given = arguments + secrets
  scenarios.run(
    main,
    settings: given.map(it => it[..]),
    files: [("layout.json", layout_json)],
    scenario,
  )
}

fn ask(question: Str) -> Text {
  write_bytes("staff", "{question}\n", 1s).bytes().utf8_lossy()
}

// Sends a datagram from the named sender, and returns the reply, which is empty if there's none.
fn send(sender: Str, datagram: Str, limit: Duration = 5s) -> Text {
  udp_connect_to(sender, 9000)
  write_bytes(sender, datagram, limit).bytes().utf8_lossy().trim_end()
}

// A report from plc-1 of the belt east, which is made as many seconds into its run as its number.
fn east(number: Int, count: Int, changes: Str = "") -> Text {
  "report plc-1 1 {number} {number * 1000}\nbelt east {count}\n{changes}"
}

test "reports are applied once and in order, and acknowledged up to the first gap" {
  with_server(() => {
    expect send("plc-1", east(1, 500)) == "ack plc-1 1 1"
    expect send("plc-1", east(3, 900)) == ""
    expect send("plc-1", east(1, 500)) == "ack plc-1 1 1"
    expect send("plc-1", east(2, 700)) == "ack plc-1 1 3"
    expect ask("belts").contains("east travel_mm=400")
    expect ask("controllers")
      == "ok 2\nplc-1 run=1 report=3 at=1970-01-01T00:00:03.000Z\nplc-2 never_heard\n"
  })
}

test "staff see where a bag is expected, and where it was lost" {
  with_server(() => {
    _ = send("plc-1", east(1, 0, "blocked east-1\ntag east-1 0125"))
    _ = send("plc-1", east(2, 700, "clear east-1"))
    expect ask("belt east")
      == "ok 1\n#1/0125 certain in_transit belt=east length_mm=700 last_beam=east-1"
        + " nose_mm=1700 next=east-2 due_in_mm=4300\n"
    expect ask("bag 0125") == ask("belt east")
    expect ask("counts").starts_with("ok 1\nentered=1 in_transit=1 delivered=0 lost=0 ")

    _ = send("plc-1", east(3, 8000))
    expect ask("bag 0125")
      == "ok 1\n#1/0125 certain lost why=overdue place=east-2 last_beam=east-1"
        + " entered=1970-01-01T00:00:01.000Z at=1970-01-01T00:00:03.000Z\n"
    expect ask("counts").starts_with("ok 1\nentered=1 in_transit=0 delivered=0 lost=1 ")
    expect ask("bag 9") == "ok 0\n" and ask("belt north") == "error no such belt\n"
  })
}

test "a bad report is refused whole, and anything else gets no reply" {
  with_server(() => {
    expect send("plc-1", east(1, 0, "blocked main-1")) == "error no_such_beam line 3"
    expect send("plc-1", "error syntax line 1") == ""
    expect ask("controllers").contains("plc-1 never_heard")
    expect send("plc-1", "report plc-1 2 1 0") == "ack plc-1 2 1"
    expect send("plc-1", east(1, 0)) == "error old_run line 1"
  })
}

test "a report that can't be saved isn't acknowledged until it has been sent again" {
  with_server(() => {
    expect send("plc-1", east(1, 0)) == "ack plc-1 1 1"
    set_disk_fault(:full)
    expect send("plc-1", east(2, 100)) == ""
    set_disk_fault(:ok)
    expect send("plc-1", east(2, 100)) == "ack plc-1 1 2"

    power_loss()
    start([])
    expect ask("belts").contains("east travel_mm=100")
  })
}

test "staff can list the belts, and a line that isn't a command closes the connection" {
  with_server(() => {
    expect ask("belts").starts_with("ok 4\neast travel_mm=0 bags=0\n")

    reply = write_bytes("stranger", "hello\nbelts\n", 1s)
    expect reply.bytes() == "error unknown command\n"
    expect reply.is_closed()
  })
}

test "a shutdown doesn't wait for an idle client" {
  with_server(() => {
    _ = ask("belts")
    since = checkpoint()
    send_sigterm()
    expect since.exit_codes() == [0] and checkpoint().at - since.at < 1000
  })
}

// The signatures were made with Python's hmac.
test "with a key, only signed reports are taken, and replies are signed" {
  with_server(["REPORT_KEY=0123456789abcdef"], () => {
    mac = "mac 9fbfda03cd653a7baff6f9f59658348857b63eacc2948d78b46cfa1645ea57ad\n"
    expect send("forger", "report plc-1 1 1 0\n") == ""
    expect send("forger", "report plc-1 9 1 0\n{mac}") == ""
    expect send("plc-1", "report plc-1 1 1 0\n{mac}")
      == "ack plc-1 1 1\nmac 9b1b8c642b3811b6864995b86df6199af7c1034d9049ee0103532b6662a63e79"
  })
}

test "with tokens, staff have to log in first" {
  with_server(["STAFF_TOKENS=ann:0123456789abcdef"], () => {
    reply = write_bytes("stranger", each("counts\n", "login guess\ncounts\n"), 1s)
    expect reply.bytes() == "error login refused\n" and reply.is_closed()
    expect ask("login 0123456789abcdef") == "ok 0\n"
    expect ask("counts").starts_with("ok 1\nentered=0 ")
  })
}

// A bag enters on east and crosses to main.
fn journey_reports() -> List<Text> {
  [
    "report plc-1 1 1 0\nbelt east 0\nblocked east-1\ntag east-1 a",
    "report plc-1 1 2 700\nbelt east 700\nclear east-1",
    "report plc-1 1 3 5000\nbelt east 5000\nblocked east-2",
    "report plc-1 1 4 5700\nbelt east 5700\nclear east-2",
    "report plc-1 1 5 9000\nbelt east 9000",
    "report plc-1 1 6 12000\nbelt east 12000",
    "report plc-2 1 1 0\nbelt main 0",
    "report plc-2 1 2 11000\nbelt main 11000\nblocked main-1",
    "report plc-2 1 3 11700\nbelt main 11700\nclear main-1",
  ]
}

fn expect_one_bag_at_main_1() {
  expect ask("bag a")
    == "ok 1\n#1/a certain in_transit belt=main length_mm=700 last_beam=main-1"
      + " nose_mm=4700 next=main-2 due_in_mm=5300\n"
  expect ask("counts").starts_with("ok 1\nentered=1 in_transit=1 delivered=0 lost=0 ")
}

test "two controllers whose datagrams race and are repeated give one result" {
  with_server(() => {
    datagrams = journey_reports().reversed() + journey_reports()
    simulate(only: [], () => {
      _ = tasks.map_index(datagrams.size, i => send("sender-{i}", datagrams[i]))
    })

    expect_one_bag_at_main_1()
  })
}

test "a report waits a minute for a silent feeder, and then tracking goes on" {
  with_server(() => {
    expect send("plc-1", east(1, 0)) == "ack plc-1 1 1"
    expect send("plc-2", "report plc-2 1 1 2000\nbelt main 0", 59s) == ""
    wait(2s)
    expect ask("controllers").contains("plc-2 run=1 report=1 ")
  })
}

// This runs many times, with a crash, a power loss or a bad disk at each write and sync in turn.
test "whatever fails, an acknowledged tag is kept, and a resent one is counted once" {
  with_server(() => {
    reports = journey_reports()
    reply = simulate(() => send("plc-1", reports[0]))
    if reply == "ack plc-1 1 1" { expect ask("counts").starts_with("ok 1\nentered=1 ") }

    for datagram in reports { _ = send("again", datagram) }
    expect_one_bag_at_main_1()
  })
}

// With main-1 as a checkpoint, the bag is lost at east-2, appears there 4 m late, and is then read.
fn snag_reports() -> List<Text> {
  [
    "report plc-1 1 1 0\nbelt east 0\nblocked east-1\ntag east-1 a",
    "report plc-1 1 2 700\nbelt east 700\nclear east-1",
    "report plc-1 1 3 9000\nbelt east 9000\nblocked east-2",
    "report plc-1 1 4 9700\nbelt east 9700\nclear east-2",
    "report plc-1 1 5 9800\nbelt east 9800",
    "report plc-1 1 6 16000\nbelt east 16000",
    "report plc-2 1 1 0\nbelt main 0",
    "report plc-2 1 2 15000\nbelt main 15000\nblocked main-1\ntag main-1 a",
    "report plc-2 1 3 15700\nbelt main 15700\nclear main-1",
    "report plc-2 1 4 15800\nbelt main 15800",
  ]
}

test "whatever fails, a bag is found once, and a number that's struck off isn't used again" {
  with_layout(demo_json().replace(`"at_mm": 4000}`, `"at_mm": 4000, "reader": true}`), [], () => {
    reports = snag_reports()
    for datagram in reports[..9] { _ = send("plc", datagram) }
    before = write_bytes("early", "counts\n", 1s).bytes()
    expect before.starts_with("ok 1\nentered=2 in_transit=1 delivered=0 lost=1 ")
    _ = simulate(() => send("plc", reports[9]))
    expect send("again", reports[9]) == "ack plc-2 1 4"

    power_loss()
    start([])
    expect ask("counts").starts_with("ok 1\nentered=1 in_transit=1 delivered=0 lost=0 ")
    expect ask("bag a").starts_with("ok 1\n#1/a certain in_transit belt=main ")
    expect ask("incidents").starts_with("ok 3\n3 found place=main-1 bags=#1/a ")
    _ = send("again", "report plc-1 1 7 17000\nbelt east 17000\nblocked east-1\ntag east-1 b")
    expect ask("bag b").starts_with("ok 1\n#3/b ")
  })
}
