import time
import ./costs { Cost }
import ./events { Event, Problem }
import ./family { Family }
import ./order
import ./replay

pub fn hour(n: Int) -> Moment { Moment.from_seconds(n * 3600) }

pub fn device_hours(count: Int) -> Cost { costs.of(count * 1h, 1) }

pub fn line_and_message(problem: Problem) -> Text { "{problem.place.line}: {problem.message}" }

fn time_text(word: Str) -> Text {
  (hours, rest) = word.cut(':')
  whole = time.format(hour(hours.to_int() else panic("a row begins with its hour")))
  if rest is some(finer) { "{whole.cut(':').0}:{finer}Z" } else { whole }
}

// Writes a log from short rows, which count time in hours: "HOUR JOB EVENT STEP NAME DEVICES".
// A dash is an empty cell, and those at the end can be left out. The first row is on line 2. A
// finer time is written as in 02:00:30.5.
pub fn log_text(rows: [Str]) -> Text {
  var text = "time,job,event,step,name,devices\n"
  for row in rows {
    words = row.words().list()
    text.add(time_text(words[0]))
    for column in 1..6 {
      word = words.get(column) else "-"
      text.add(if word == "-" { "," } else { ",{word}" })
    }

    text.add("\n")
  }

  text
}

pub fn events_of(rows: [Str]) -> List<Event> { events.parse(log_text(rows), 0) }

pub fn events_of_logs(logs: [List<Text>]) -> List<Event> {
  var logged = List<Event>()
  for position, rows in logs {
    logged.append(events.parse(log_text(rows.map(row => row[..])), position))
  }

  logged
}

pub fn family_of(rows: [Str]) -> Family { replay.rebuild(order.chronological(events_of(rows))) }
