// Reads the rows of a cluster's log. Whether they agree with each other isn't checked here.

import csv
import time

// How many steps have been completed since the start of a lineage.
pub type Step = Int where it >= 0

// How many GPUs, cores or nodes a job holds.
pub type Devices = u32 where it >= 1

pub type Action =
  | start(devices: Devices)
  | load(file: Text, step: Step?)
  | step(Step)
  | saving(file: Text, step: Step)
  | saved(file: Text, step: Step)
  | result(name: Text, step: Step)
  | kill(step: Step?)
  | end(step: Step?)

pub fn Action.is_start(self) -> Bool { self is :start(_) }
pub fn Action.is_stop(self) -> Bool { self is :kill(_) | :end(_) }
pub fn Action.is_start_or_stop(self) -> Bool { @is_start() or @is_stop() }

pub fn Action.is_work(self) -> Bool {
  self is :step(_) | :saving(_, _) | :saved(_, _) | :result(_, _)
}

// Such a row shows where a new run begins, among the rows that have the time of its start.
pub fn Action.begins_run(self) -> Bool { self is :start(_) | :load(_, _) | :step(0) }

// Where a row was written. `log` is the position of its file on the command line.
pub data Place { log: Size, line: Size }

Place is Ordered

// `delay` is how much later `time` is than the log has it. Only a stop is ever delayed.
pub data Event { place: Place, time: Moment, job: Text, action: Action, delay: Duration = 0s }

pub fn are_from_one_log(rows: [Event]) -> Bool {
  rows.all(row => row.place.log == rows[0].place.log)
}

// Something to tell the user about a row. As a failure, it means that the log is refused.
pub data Problem { place: Place, message: Text }

pub fn Event.problem(self, message: Str) -> Problem { Problem { place: @place, message } }

// Returns the events of one log in the order that they're written.
pub fn parse(bytes: [u8], log: Size) -> List<Event> {
  text = bytes.utf8() else {
    line = 1
      + (bytes.split('\n').list().find_where(row => row.utf8() is none)
        else panic("some line is at fault"))
    fail Problem { place: Place { log, line }, message: "this line isn't UTF-8" }
  }

  read_rows(text, log) catch csv.ParseError(e) {
    fail Problem { place: Place { log, line: e.line }, message: "{e.kind.message()}" }
  }
}

fn read_rows(text: Str, log: Size) -> List<Event> {
  var events = List<Event>()
  if text.is_blank() { return events }

  var reader = csv.reader(text, ',')
  if not reader.next() { return events }

  header = read_header(reader.row, Place { log, line: reader.line })
  while reader.next() {
    row = Row { header, cells: reader.row, place: Place { log, line: reader.line } }
    if row.cells.size != header.size {
      fail row.problem("a row has a different number of cells than the header")
    }

    events.push(row.event())
  }

  events
}

type Column = time | job | event | step | name | devices

// Returns what each position holds, which is none for a column that's ignored.
fn read_header(names: [Text], place: Place) -> List<Column?> {
  header = names.map(name => Column.from_name(name.trim().lower_ascii()))
  for column in Column.all {
    count = header.count(other => other == column)
    if count > 1 {
      fail Problem { place, message: "two columns have the same name" }
    }

    if count == 0 and column is :time | :job | :event {
      fail Problem { place, message: "the header has no {column.name} column" }
    }
  }

  header
}

type Row { header: [Column?], cells: [Text], place: Place }

fn Row.problem(self, message: Str) -> Problem { Problem { place: @place, message } }

// Returns none for an empty cell, or a column that the log doesn't have.
fn Row.cell(self, column: Column) -> Str? {
  text = @cells[try @header.find(column)].trim()
  if text.is_empty() { none } else { text }
}

fn Row.required(self, column: Column) -> Str {
  @cell(column) else fail @problem("this row needs a {column.name}")
}

fn Row.optional_step(self) -> Step? {
  text = @cell(:step) else return none
  if text.to_int() is some(number) and number >= 0 { return number }
  fail @problem("the step has to be a whole number, 0 or more")
}

fn Row.step(self) -> Step { @optional_step() else fail @problem("this row needs a step") }

fn Row.devices(self) -> Devices {
  text = @cell(:devices) else return 1
  if text.to_int() is some(number) and Devices.of(number) is some(devices) { return devices }
  fail @problem("devices has to be a whole number from 1 to 4,294,967,295")
}

fn Row.action(self) -> Action {
  match @cell(:event) else "" {
    "start" => :start(@devices())
    "load" => :load(@required(:name), @optional_step())
    "step" => :step(@step())
    "saving" => :saving(@required(:name), @step())
    "saved" => :saved(@required(:name), @step())
    "result" => :result(@required(:name), @step())
    "kill" => :kill(@optional_step())
    "end" => :end(@optional_step())
    else =>
      fail @problem("the event has to be start, load, step, saving, saved, result, kill or end")
  }
}

fn Row.event(self) -> Event {
  moment = time.parse(@required(:time))
    else fail @problem("the time has to be like 2027-01-04T09:30:00Z or 2027-01-04T10:30:00+01:00")
  Event { place: @place, time: moment, job: @required(:job), action: @action() }
}
