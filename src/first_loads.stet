// Puts the load that begins a run before the job's steps, saves and results of the same time in
// other logs.
//
// The load can't just be moved up, since it may read what another job saved at that time. So this
// lists which rows have to wait for which, and a load takes along all that it waits for.

import graph { Graph }
import ./events { Event, Step }
import ./reorder

// What a file holds. `saver` is a job, or none if the file is from outside the log.
data Contents { saver: Text?, step: Step? }

// What the rows before a tie say about the loads in it.
pub data Context {
  starting: Set<Text> = Set(),  // the jobs whose latest row is a start
  files: Map<Text, Contents> = Map(),
}

pub fn Context.see(edit self, event: Event) {
  if event.action.is_start() { @starting.add(event.job) } else { @starting.swap_remove(event.job) }

  note_save(edit @files, event)
}

fn note_save(edit files: Map<Text, Contents>, event: Event) {
  if event.action is :saved(file, step) { files[file] = Contents { saver: event.job, step } }
}

// The rows have one time, and their starts and stops are already in place.
pub fn put_first(take tied: List<Event>, context: Context) -> List<Event> {
  claim is_permutation(result, tied)

  if events.are_from_one_log(tied) { return tied }
  openings = find_openings(tied, context)
  if not openings.any(opening => opening.is_out_of_order()) { return tied }

  reorder.by_keys(tied, find_turns(tied, openings))
}

// A job's first rows after a start, by their positions in the tie.
type Opening {
  loads: List<Size> = [],  // the load that begins the run, and any that repeat it
  work: List<Size> = [],
  loaded: Contents? = none,
  is_rolled_back: Bool = false,
  logs_with_work: Set<Size> = Set(),
}

fn Opening.is_out_of_order(self) -> Bool {
  @work.first() is some(work) and @loads.last() is some(load) and work < load
}

fn Opening.add_load(edit self, at: Size, contents: Contents) {
  if @loaded is none { @loaded = contents }
  if @loaded != contents { @is_rolled_back = true }
  if not @is_rolled_back { @loads.push(at) }
}

fn find_openings(tied: [Event], context: Context) -> List<Opening> {
  var closed = List<Opening>(), open = Map<Text, Opening>(), saved = Map<Text, Contents>()
  for event in tied {
    if context.starting.has(event.job) { open[event.job] = Opening {} }
  }

  for at, event in tied {
    note_save(edit saved, event)
    if event.action.is_start_or_stop() {
      if open.swap_remove(event.job) is some(opening) { closed.push(opening) }
      if event.action.is_start() { open[event.job] = Opening {} }
      continue
    }

    edit opening = open.get(event.job) else continue
    :load(file, step) = event.action else {
      opening.work.push(at)
      opening.logs_with_work.add(event.place.log)
      continue
    }

    if not opening.logs_with_work.has(event.place.log) {
      opening.add_load(at, saved.get(file)
        else context.files.get(file)
        else Contents { saver: none, step })
    }
  }

  closed + open.values()
}

// The row at the first position has to come after the one at the second.
type Wait = (Int, Int)

// Returns a number for each row, by which to sort them. A row only moves up if an earlier one waits
// for it.
fn find_turns(tied: [Event], openings: [Opening]) -> List<Size> {
  size = tied.size + openings.size

  // These always hold. The rows are already in such an order, so they make no cycle.
  var waits = within_runs(tied)
    + in_order_by(tied, event => (event.job, event.place.log))
    + in_order_by(tied, event => file_of(event).map(_ => event.place.log))

  // These hold where they can, and each gives way to those before it. All but the first keep the
  // logs as they're named, wherever that could change an answer.
  wishes = [
    work_after_loads(openings, tied.size),
    in_order_by(tied, event => (event.job, event.action.is_work())),
    in_order_by(tied, event => event.job),
    in_order_by(tied, file_of) + in_order_by(tied, result_of),
  ]
  for wished in wishes {
    cycles = graph_of(size, copy waits + wished).strongly_connected_components()
    waits += wished.filter(((later, earlier)) => cycles.labels[later] != cycles.labels[earlier])
  }

  var turns = List<Size>.filled(size, 0)
  for turn, at in graph_of(size, waits.sorted()).postorder(List.filled_by(tied.size, row => row)) {
    turns[at] = turn
  }

  turns[..tied.size]
}

fn graph_of(size: Size, waits: [Wait]) -> Graph {
  Graph.from_edges(size, waits) else panic("each wait is between two of the positions")
}

// Keeps each row on its side of its job's starts and stops.
fn within_runs(tied: [Event]) -> List<Wait> {
  var waits = List<Wait>(), previous = Map<Text, Size>(), next = Map<Text, Size>()
  for at, event in tied {
    if previous.get(event.job) is some(bound) { waits.push((at, bound)) }
    if event.action.is_start_or_stop() { previous[event.job] = at }
  }

  for at, event in reverse tied {
    if next.get(event.job) is some(bound) { waits.push((bound, at)) }
    if event.action.is_start_or_stop() { next[event.job] = at }
  }

  waits
}

// Keeps the rows that have the same key in their present order.
fn in_order_by<K: Key + Copy + Owned>(tied: [Event], key_of: fn(Event) -> K?) -> List<Wait> {
  var waits = List<Wait>(), latest = Map<K, Size>()
  for at, event in tied {
    key = key_of(event) else continue
    if latest.get(key) is some(earlier) { waits.push((at, earlier)) }
    latest[key] = at
  }

  waits
}

// Many logs may each have a job's load and its step. So that there isn't a wait for every pair,
// they meet at an extra position for each opening, after the rows'.
fn work_after_loads(openings: [Opening], row_count: Size) -> List<Wait> {
  var waits = List<Wait>()
  for number, opening in openings {
    for load in opening.loads { waits.push((row_count + number, load)) }
    for work in opening.work { waits.push((work, row_count + number)) }
  }

  waits
}

fn file_of(event: Event) -> Text? {
  match event.action {
    :load(file, _) => file
    :saving(file, _) | :saved(file, _) => file
    else => none
  }
}

fn result_of(event: Event) -> Text? {
  if event.action is :result(name, _) { name } else { none }
}
