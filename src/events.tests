import ./helpers { line_and_message }

const header = "time,job,event,step,name,devices\n"

fn action_of(cells: Str) -> Action { parse("{header}1970-01-01T00:00:00Z,a,{cells}", 0)[0].action }

fn refusal(text: Str) -> Text {
  _ = parse(text, 0) catch e { return line_and_message(e) }
  "accepted"
}

fn row_refusal(cells: Str) -> Text { refusal("{header}2027-01-04T00:00:00Z,a,{cells}") }

test "reads each kind of event" {
  expect action_of("start,,,8") == :start(8)
  expect action_of("start,,,") == :start(1)
  expect action_of("load,,last.pt,") == :load("last.pt", none)
  expect action_of("load,70,base.pt,") == :load("base.pt", 70)
  expect action_of("step,0,,") == :step(0)
  expect action_of("saving,5,last.pt,") == :saving("last.pt", 5)
  expect action_of(`saved,5,"a, b.pt",`) == :saved("a, b.pt", 5)
  expect action_of("result,9,final,") == :result("final", 9)
  expect action_of("kill,,,") == :kill(none)
  expect action_of("end,9,,") == :end(9)
}

test "finds columns by name, and ignores spaces, blank lines and other columns" {
  text = "\u{feff}Event, Job ,loss,Time\r\n\r\nstart, a ,0.3, 1970-01-01T01:00:05+01:00\r\n"
  expect parse(text, 4) == [
    Event {
      place: Place { log: 4, line: 3 },
      time: Moment.from_seconds(5),
      job: "a",
      action: :start(1),
    },
  ]
}

test "an empty log has no events" { expect parse(each("", "\n", header), 0).is_empty() }

test "a bad row is refused with its line" {
  expect refusal("time,job\n") == "1: the header has no event column"
  expect refusal("{header}2027-01-04T00:00:00Z,,start,,,") == "2: this row needs a job"
  expect refusal("{header}2027-01-04T00:00:00,a,start,,,").starts_with("2: the time has to be")
  expect row_refusal("pause,,,").starts_with("2: the event has to be")
  expect row_refusal("step,,,") == "2: this row needs a step"
  expect row_refusal("saved,5,,") == "2: this row needs a name"
  expect row_refusal("step,{each("-1", "1.5", "9223372036854775808")},,")
    == "2: the step has to be a whole number, 0 or more"
  expect row_refusal("start,,,{each("0", "x", "4294967296")}").starts_with("2: devices has to be")
}

test "a row that was cut off is refused, and not read as a smaller step" {
  expect row_refusal("step,12").starts_with("2: ")
}

test "any text is read or refused" (text: Text) {
  _ = refusal(text)
  _ = row_refusal(text)
}

test "other columns are ignored even if their names are the same" {
  text = "time,job,event,{each("t,T", "loss,loss")}\n1970-01-01T00:00:00Z,a,start,1,2\n"
  expect refusal(text) == "accepted"
}

test "a bad header is refused with its own line" {
  expect refusal("\n\ntime,job\n") == "3: the header has no event column"
  expect refusal("\ntime,job,event,step,{each("step", " Step")}\n")
    == "2: two columns have the same name"
}

type Other = loss | t | blank

test "other columns change nothing, whatever their names and places" (
  drawn: List<(Other, Bool, u8)>,
) {
  var names: List<Text> = ["time", "job", "event", "step", "name", "devices"]
  var cells: List<Text> = ["1970-01-01T00:00:00Z", "a", "saved", "5", "f", ""]
  plain = parse("{names.join(",")}\n{cells.join(",")}", 0)
  for (other, is_upper, position) in drawn {
    name = if other is :blank { "" } else { other.name }
    at = Int(position) % (names.size + 1)
    names.insert(at, if is_upper { name.upper_ascii() } else { name })
    cells.insert(at, "7")
  }

  expect parse("{names.join(",")}\n{cells.join(",")}", 0) == plain
}
