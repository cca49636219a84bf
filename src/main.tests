// These tests run the real main on a simulated network, disk and clock.
import tasks
import server/scenarios {
  checkpoint, kill, power_loss, send_sigterm, set_disk_fault, start, udp_connect_to, wait,
  write_bytes,
}
import ./helpers { demo_json }

with scenarios

const arguments: List<Text> = [
  "--layout", "layout.json", "--controllers", "127.0.0.1:9000", "--staff", "127.0.0.1:8090",
]

fn with_server(secrets: [Text] = [], scenario: fn()) { with_layout(demo_json(), secrets, scenario) }

fn with_layout(layout_json: Str, secrets: [Text], scenario: fn()) {
  given = arguments + secrets
  scenarios.run(
    main,
    settings: given.map(it => it[..]),
    files: [("layout.json", layout_json)],
    scenario,
  )
}

fn ask(question: Str) -> Text {
  write_bytes("staff", "{question}\n", 1s).bytes().utf8_lossy()
}

// Sends a datagram from the named sender, and returns the reply, which is empty if there's none.
fn send(sender: Str, datagram: Str, limit: Duration = 5s) -> Text {
  udp_connect_to(sender, 9000)
  write_bytes(sender, datagram, limit).bytes().utf8_lossy().trim_end()
}

// A report from plc-1 of the belt east, which is made as many seconds into its run as its number.
fn east(number: Int, count: Int, changes: Str = "") -> Text {
  "report plc-1 1 {number} {number * 1000}\nbelt east {count}\n{changes}"
}

test "reports are applied once and in order, and acknowledged up to the first gap" {
  with_server(() => {
    expect send("plc-1", east(1, 500)) == "ack plc-1 1 1"
    expect send("plc-1", east(3, 900)) == ""
    expect send("plc-1", east(1, 500)) == "ack plc-1 1 1"
    expect send("plc-1", east(2, 700)) == "ack plc-1 1 3"
    expect ask("belts").contains("east travel_mm=400")
    expect ask("controllers")
      == "ok 2\nplc-1 run=1 report=3 at=1970-01-01T00:00:03.000Z\nplc-2 never_heard\n"
  })
}

test "a run's second report waits for its first, and a repeat is told that none is saved" {
  with_server(() => {
    expect send("plc-1", east(2, 100)) == ""
    expect send("plc-1", east(2, 100)) == "ack plc-1 0 0"
    expect send("plc-1", east(1, 0)) == "ack plc-1 1 2"
  })
}

test "staff see where a bag is expected, and where it was lost" {
  with_server(() => {
    _ = send("plc-1", east(1, 0, "blocked east-1\ntag east-1 0125"))
    _ = send("plc-1", east(2, 700, "clear east-1"))
    expect ask("belt east")
      == "ok 1\n#1/0125 certain in_transit belt=east length_mm=700 last_beam=east-1"
        + " nose_mm=1700 next=east-2 due_in_mm=4300\n"
    expect ask("bag 0125") == ask("belt east")
    expect ask("counts").starts_with("ok 1\nentered=1 in_transit=1 delivered=0 lost=0 ")

    _ = send("plc-1", east(3, 8000))
    expect ask("bag 0125")
      == "ok 1\n#1/0125 certain lost why=overdue place=east-2 last_beam=east-1"
        + " entered=1970-01-01T00:00:01.000Z at=1970-01-01T00:00:03.000Z\n"
    expect ask("counts").starts_with("ok 1\nentered=1 in_transit=0 delivered=0 lost=1 ")
    expect ask("bag 9") == "ok 0\n" and ask("belt north") == "error no such belt\n"
  })
}

test "a bad report is refused whole, and anything else gets no reply" {
  with_server(() => {
    expect send("plc-1", east(1, 0, "blocked main-1")) == "error no_such_beam line 3"
    expect send("plc-1", "error syntax line 1") == ""
    expect ask("controllers").contains("plc-1 never_heard")
    expect send("plc-1", "report plc-1 2 1 0") == "ack plc-1 2 1"
    expect send("plc-1", east(1, 0)) == "error old_run line 1"
  })
}

test "a report that can't be saved isn't acknowledged until it has been sent again" {
  with_server(() => {
    expect send("plc-1", east(1, 0)) == "ack plc-1 1 1"
    set_disk_fault(:full)
    expect send("plc-1", east(2, 100)) == ""
    set_disk_fault(:ok)
    expect send("plc-1", east(2, 100)) == "ack plc-1 1 2"

    power_loss()
    start([])
    expect ask("belts").contains("east travel_mm=100")
  })
}

test "staff can list the belts, and a line that isn't a command closes the connection" {
  with_server(() => {
    expect ask("belts").starts_with("ok 4\neast travel_mm=0 bags=0\n")

    reply = write_bytes("stranger", "hello\nbelts\n", 1s)
    expect reply.bytes() == "error unknown command\n"
    expect reply.is_closed()
  })
}

test "so does a line that's too long" {
  with_server(() => {
    reply = write_bytes("staff", "{"x".repeat(300)}\n", 1s)
    expect reply.bytes() == "error line too long\n" and reply.is_closed()
  })
}

test "a shutdown doesn't wait for an idle client" {
  with_server(() => {
    _ = ask("belts")
    since = checkpoint()
    send_sigterm()
    expect since.exit_codes() == [0] and checkpoint().at - since.at < 1000
  })
}

// The signatures were made with Python's hmac.
test "with a key, only signed reports are taken, and replies are signed" {
  with_server(["REPORT_KEY=0123456789abcdef"], () => {
    mac = "mac 9fbfda03cd653a7baff6f9f59658348857b63eacc2948d78b46cfa1645ea57ad\n"
    expect send("forger", "report plc-1 1 1 0\n") == ""
    expect send("forger", "report plc-1 9 1 0\n{mac}") == ""
    expect send("plc-1", "report plc-1 1 1 0\n{mac}")
      == "ack plc-1 1 1\nmac 9b1b8c642b3811b6864995b86df6199af7c1034d9049ee0103532b6662a63e79"
  })
}

test "with tokens, staff have to log in first" {
  with_server(["STAFF_TOKENS=ann:0123456789abcdef"], () => {
    reply = write_bytes("stranger", each("counts\n", "login guess\ncounts\n"), 1s)
    expect reply.bytes() == "error login refused\n" and reply.is_closed()
    expect ask("login 0123456789abcdef") == "ok 0\n"
    expect ask("counts").starts_with("ok 1\nentered=0 ")
  })
}

// A bag enters on east and crosses to main.
fn journey_reports() -> List<Text> {
  [
    "report plc-1 1 1 0\nbelt east 0\nblocked east-1\ntag east-1 a",
    "report plc-1 1 2 700\nbelt east 700\nclear east-1",
    "report plc-1 1 3 5000\nbelt east 5000\nblocked east-2",
    "report plc-1 1 4 5700\nbelt east 5700\nclear east-2",
    "report plc-1 1 5 9000\nbelt east 9000",
    "report plc-1 1 6 12000\nbelt east 12000",
    "report plc-2 1 1 0\nbelt main 0",
    "report plc-2 1 2 11000\nbelt main 11000\nblocked main-1",
    "report plc-2 1 3 11700\nbelt main 11700\nclear main-1",
  ]
}

fn expect_one_bag_at_main_1() {
  expect ask("bag a")
    == "ok 1\n#1/a certain in_transit belt=main length_mm=700 last_beam=main-1"
      + " nose_mm=4700 next=main-2 due_in_mm=5300\n"
  expect ask("counts").starts_with("ok 1\nentered=1 in_transit=1 delivered=0 lost=0 ")
}

test "two controllers whose datagrams race and are repeated give one result" {
  with_server(() => {
    datagrams = journey_reports().reversed() + journey_reports()
    simulate(only: [], () => {
      _ = tasks.map_index(datagrams.size, i => send("sender-{i}", datagrams[i]))
    })

    expect_one_bag_at_main_1()
  })
}

test "a bag that crosses before the next belt's first count is arriving, and then unaligned" {
  with_server(() => {
    for i, datagram in journey_reports()[..5] {
      expect send("plc-1", datagram) == "ack plc-1 1 {i + 1}"
    }

    expect ask("bag a")
      == "ok 1\n#1/a certain in_transit belt=main length_mm=700 last_beam=east-2 arriving\n"
    expect send("plc-2", "report plc-2 1 1 9000\nbelt main 0") == "ack plc-2 1 1"
    expect ask("bag a")
      .starts_with("ok 1\n#1/a certain lost why=unaligned place=main last_beam=east-2 ")
    expect ask("counts").starts_with("ok 1\nentered=1 in_transit=0 delivered=0 lost=1 ")
  })
}

test "a report waits a minute for a silent feeder, and then tracking goes on" {
  with_server(() => {
    expect send("plc-1", east(1, 0)) == "ack plc-1 1 1"
    expect send("plc-2", "report plc-2 1 1 2000\nbelt main 0", 59s) == ""
    wait(2s)
    expect ask("controllers").contains("plc-2 run=1 report=1 ")
  })
}

// This runs many times, with a crash, a power loss or a bad disk at each write and sync in turn.
test "whatever fails, an acknowledged tag is kept, and a resent one is counted once" {
  with_server(() => {
    reports = journey_reports()
    reply = simulate(() => send("plc-1", reports[0]))
    if reply == "ack plc-1 1 1" { expect ask("counts").starts_with("ok 1\nentered=1 ") }

    for datagram in reports { _ = send("again", datagram) }
    expect_one_bag_at_main_1()
  })
}

// With main-1 as a checkpoint, the bag is lost at east-2, appears there 4 m late, and is then read.
fn snag_reports() -> List<Text> {
  [
    "report plc-1 1 1 0\nbelt east 0\nblocked east-1\ntag east-1 a",
    "report plc-1 1 2 700\nbelt east 700\nclear east-1",
    "report plc-1 1 3 9000\nbelt east 9000\nblocked east-2",
    "report plc-1 1 4 9700\nbelt east 9700\nclear east-2",
    "report plc-1 1 5 9800\nbelt east 9800",
    "report plc-1 1 6 16000\nbelt east 16000",
    "report plc-2 1 1 0\nbelt main 0",
    "report plc-2 1 2 15000\nbelt main 15000\nblocked main-1\ntag main-1 a",
    "report plc-2 1 3 15700\nbelt main 15700\nclear main-1",
    "report plc-2 1 4 15800\nbelt main 15800",
  ]
}

test "whatever fails, a bag is found once, and a number that's struck off isn't used again" {
  with_layout(demo_json().replace(`"at_mm": 4000}`, `"at_mm": 4000, "reader": true}`), [], () => {
    reports = snag_reports()
    for datagram in reports[..9] { _ = send("plc", datagram) }
    before = write_bytes("early", "counts\n", 1s).bytes()
    expect before.starts_with("ok 1\nentered=2 in_transit=1 delivered=0 lost=1 ")
    _ = simulate(() => send("plc", reports[9]))
    expect send("again", reports[9]) == "ack plc-2 1 4"

    power_loss()
    start([])
    expect ask("counts").starts_with("ok 1\nentered=1 in_transit=1 delivered=0 lost=0 ")
    expect ask("bag a").starts_with("ok 1\n#1/a certain in_transit belt=main ")
    expect ask("incidents").starts_with("ok 3\n3 found place=main-1 bags=#1/a ")
    _ = send("again", "report plc-1 1 7 17000\nbelt east 17000\nblocked east-1\ntag east-1 b")
    expect ask("bag b").starts_with("ok 1\n#3/b ")
  })
}

// ## Shifts

// The belt a leads onto the exit b, whose second beam is a checkpoint.
const line_json = """
  \{"belts": [
    \{"name": "a", "controller": "p", "length_mm": 8000, "um_per_count": 1000,
      "onto": \{"belt": "b"},
      "beams": [\{"name": "a-1", "at_mm": 1000, "reader": true}, \{"name": "a-2", "at_mm": 6000}]},
    \{"name": "b", "controller": "p", "length_mm": 8000, "um_per_count": 1000,
      "beams": [\{"name": "b-1", "at_mm": 1500}, \{"name": "b-2", "at_mm": 5000, "reader": true}]}
  ]}
  """

// The line's controller. Both belts have the same count, which is also the time.
data Plc { number: Int = 0, count: Int = 0 }

// Returns the next report, which is made once the belts have run `mm` more.
fn Plc.report(edit self, mm: Int, on_a: Str = "", on_b: Str = "") -> Text {
  @number += 1
  @count += mm
  a = "belt a {@count}\n{on_a}"
  "report p 1 {@number} {@count}\n{a.trim_end()}\nbelt b {@count}\n{on_b}"
}

fn Plc.run(edit self, mm: Int, on_a: Str = "", on_b: Str = "") {
  expect send("p", @report(mm, on_a, on_b)) == "ack p 1 {@number}"
}

fn Plc.enter(edit self, tag: Str) {
  @run(300, "blocked a-1\ntag a-1 {tag}")
  @run(700, "clear a-1")
}

// Takes one shadow from a-2, which it reaches in `mm`, to the exit.
fn Plc.carry_out(edit self, tags: [Str], mm: Int = 4300) {
  length = 700 * tags.size
  @run(mm, "blocked a-2")
  @run(length, "clear a-2")
  @run(100)
  @run(3400 - length, on_b: "blocked b-1")
  @run(length, on_b: "clear b-1")
  @run(3500 - length, on_b: "blocked b-2{tags.map(tag => "\ntag b-2 {tag}").join("")}")
  @run(length, on_b: "clear b-2")
  @run(100)
  @run(5000)
}

fn Plc.deliver(edit self, tag: Str) {
  @enter(tag)
  @carry_out([tag])
}

fn with_line(secrets: [Text] = [], scenario: fn(edit Plc)) {
  with_layout(line_json, secrets, () => {
    var plc = Plc {}
    scenario(edit plc)
  })
}

// The answer with these counts, and nothing in transit.
fn counts(entered: Int = 0, delivered: Int = 0, lost: Int = 0, uncertain: Int = 0) -> Text {
  "ok 1\nentered={entered} in_transit=0 delivered={delivered} lost={lost}"
    + " uncertain_in_transit=0 uncertain_delivered={uncertain}\n"
}

fn ask_as(name: Str, line: Str) -> Text { write_bytes(name, "{line}\n", 5s).bytes().utf8_lossy() }

fn restart() {
  kill()
  start([])
}

test "a new shift starts only the counts afresh, for all staff, and they outlast a restart" {
  with_line(plc => {
    for tag in ["A", "B"] { plc.deliver(tag) }
    plc.enter("C")
    plc.run(10_000)
    bag_a = ask("bag A")
    expect bag_a.starts_with("ok 1\n#1/A certain delivered ")
    expect ask("new_shift") == counts(entered: 3, delivered: 2, lost: 1)
    expect ask("counts") == counts() and ask_as("other", "counts") == counts()
    expect ask("losses").starts_with("ok 1\nlost place=a-2 last_beam=a-1 bags=1 ")
    expect ask("bag A") == bag_a

    plc.deliver("D")
    bag_d = ask("bag D")
    expect bag_d.starts_with("ok 1\n#4/D certain delivered ")
    for name in ["before", "after"] {
      expect ask_as(name, "counts") == counts(entered: 1, delivered: 1)
      expect ask_as(name, "counts all") == counts(entered: 4, delivered: 3, lost: 1)
      expect ask_as(name, "bag D") == bag_d
      restart()
    }
  })
}

test "a shift's uncertain deliveries close with it" {
  with_line(plc => {
    for tag in ["A", "B"] { plc.enter(tag) }
    plc.carry_out(["A", "B"], mm: 3600)
    both = counts(entered: 2, delivered: 2, uncertain: 2)
    expect ask("new_shift") == both
    expect ask("new_shift") == counts()
    expect ask("counts all") == both
  })
}

test "a bag that's lost and found in one shift is counted once, and numbers carry on" {
  with_line(plc => {
    plc.deliver("A")
    _ = ask("new_shift")
    plc.enter("B")
    plc.carry_out(["B"], mm: 8300)
    expect ask("incidents").starts_with("ok 3\n3 found place=b-2 bags=#2/B ")
    expect ask("counts") == counts(entered: 1, delivered: 1)
    expect ask("counts all") == counts(entered: 2, delivered: 2)
    plc.enter("C")
    expect ask("bag C").starts_with("ok 1\n#4/C ")
  })
}

test "a `new_shift` with more after it, or before a login, changes nothing" {
  with_line(["STAFF_TOKENS=ann:0123456789abcdef"], plc => {
    plc.deliver("A")
    login = "login 0123456789abcdef"
    for line in ["new_shift now", "counts today"] {
      expect ask_as(line, "{login}\n{line}") == "ok 0\nerror unknown command\n"
    }

    expect ask_as("stranger", "new_shift") == "error login refused\n"
    expect ask(login) == "ok 0\n"
    for line in ["counts", "counts all", "new_shift"] {
      expect ask(line) == counts(entered: 1, delivered: 1)
    }
  })
}

test "a shift that has been answered survives a kill or a power loss" {
  with_line(plc => {
    plc.deliver("A")
    expect ask("new_shift") == counts(entered: 1, delivered: 1)
    if each(true, false) { kill() } else { power_loss() }
    start([])
    expect ask_as("after", "counts") == counts()
    expect ask_as("after", "counts all") == counts(entered: 1, delivered: 1)
  })
}

test "a shift that can't be saved isn't started, and can be asked for again" {
  with_line(plc => {
    plc.deliver("A")
    set_disk_fault(:full)
    expect ask("new_shift") == "error not saved\n"
    set_disk_fault(:ok)
    expect ask("counts") == counts(entered: 1, delivered: 1)
    expect ask("new_shift") == counts(entered: 1, delivered: 1)
  })
}

test "whatever fails, a shift has started if it was answered, and hasn't if it was refused" {
  with_line(plc => {
    plc.deliver("A")
    one = counts(entered: 1, delivered: 1)
    reply = simulate(() => ask("new_shift"))
    power_loss()
    start([])
    now = ask_as("after", "counts")
    match reply[..] {
      "error not saved\n" => expect now == one
      "error may have been saved\n" | "" => expect now == one or now == counts()
      else => expect reply == one and now == counts()
    }

    expect ask_as("after", "counts all") == one
  })
}

test "staff who race each other and a report get each loss in just one row" {
  with_line(plc => {
    plc.enter("A")
    plc.run(10_000)
    plc.enter("B")
    last = plc.report(10_000)
    replies = simulate(only: [], () => tasks.map_index(4, i => {
      if i == 0 { return send("p", last) }

      // The report is saved 50 ms after it arrives.
      _ = tasks.sleep(Duration.from_ms(48 + i))
      ask_as("staff-{i}", "new_shift")
    }))

    expect replies[0] == "ack p 1 {plc.number}"
    rows = replies[1..] + [ask("counts")]
    expect rows.sum(row => row.cut_text(" lost=").1?.words().first()?.to_int() else panic("{row}"))
      == 2
    expect ask("counts all") == counts(entered: 2, lost: 2)
  })
}
