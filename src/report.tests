import ./helpers { demo_json, demo_layout, layout_of }

fn parsed(text: Str) -> Report { parse(text, demo_layout(), Moment.from_ms(1000)) }

test "each change belongs to the belt above it" {
  text = "report plc-2 7 42 900\nbelt main 4294967295\nclear main-1\ndivert pusher\nbelt spur 0\n"
  expect parsed(text) == Report {
    controller: "plc-2",
    run: 7,
    number: 42,
    time: 900,
    belts: [
      BeltReport {
        belt: "main",
        count: 4_294_967_295,
        changes: [:clear("main-1"), :divert("pusher")],
      },
      BeltReport { belt: "spur", count: 0 },
    ],
  }
}

test "a bad header is refused" {
  (header, problem) = each(
    ("", Problem.syntax),
    ("report plc-1 1 1", Problem.syntax),
    ("report plc-1 0 1 0", Problem.syntax),
    ("report plc-1 1 -1 0", Problem.syntax),
    ("report plc-1 1 1 99999999999999999999", Problem.syntax),
    ("report plc-9 1 1 0", Problem.unknown_controller),
    ("report plc-1 1 1 61001", Problem.clock_ahead),
  )
  expect parsed(header) fails Refusal { line: 1, problem }
}

test "a line that doesn't fit the layout is refused" {
  (line, problem) = each(
    ("belt main 5", Problem.not_your_belt),
    ("belt nowhere 5", Problem.not_your_belt),
    ("belt east 6", Problem.repeated_belt),
    ("belt west 4294967296", Problem.syntax),
    ("blocked west-1", Problem.no_such_beam),
    ("tag east-2 0125", Problem.no_such_reader),
    ("tag east-1 #1", Problem.syntax),
    ("divert pusher", Problem.no_such_diverter),
  )
  expect parsed("report plc-1 1 1 0\nbelt east 5\n{line}") fails Refusal { line: 3, problem }
  expect parsed("report plc-1 1 1 0\nclear east-1") fails Refusal { line: 2, problem: :syntax }
}

test "a checkpoint can report a tag" {
  plant = layout_of(demo_json().replace(`"at_mm": 6000`, `"at_mm": 6000, "reader": true`))
  expect parse("report plc-1 1 1 0\nbelt east 5\ntag east-2 a", plant, Moment.epoch()) succeeds
}

test "any bytes are parsed or refused" (head: Bool, bytes: List<u8>) {
  start = if head { "report plc-1 1 1 0\nbelt east 5\n" } else { "" }
  _ = parse(concat([start, bytes]), demo_layout(), Moment.epoch()) catch _ { return }
}
