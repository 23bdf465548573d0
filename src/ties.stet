// Orders rows that have the same time. A scheduler's log and a job's own logs often share a second,
// and none can say which came first. Such rows stay as they're written, apart from starts, stops
// and first loads.

import ./events { Event }
import ./first_loads
import ./reorder
import ./restarts { Roster, Row }

// What the rows before a tie say about it.
pub data Past { roster: Roster = Roster.new(), loads: first_loads.Context = first_loads.Context {} }

pub fn Past.see(edit self, event: Event) {
  @roster.see(event)
  @loads.see(event)
}

// Starts and stops go first because they decide which run each row is from, and so which loads are
// a run's first. Moving those loads then keeps every row in its run.
pub fn untie(tied: [Event], past: Past) -> List<Event> {
  claim is_permutation(result, tied)

  first_loads.put_first(place_starts_and_stops(tied, past.roster), past.loads)
}

// Only starts and stops move, so no load passes a save.
fn place_starts_and_stops(tied: [Event], roster: Roster) -> List<Event> {
  claim is_permutation(result, tied)

  if tied.size == 1 or not tied.any(event => event.action.is_start_or_stop()) { return tied }
  reorder.by_keys(tied, find_keys(tied, roster))
}

// A position in the tie as it's written and a `Turn` there, as one number so that it sorts quickly.
type Slot = Int

// The order of the rows that go to one position.
type Turn =
  | first_start  // of a job that isn't running
  | only_stop    // of a job that doesn't restart
  | old_stop     // in a scheduler's log that doesn't have the restart
  | restart      // a scheduler's rows, up to its last start
  | new_stop     // after that start
  | unmoved      // the row that was written there
  | held         // a start or a stop that has waited for that row

fn slot(at: Size, turn: Turn) -> Slot { at * Turn.all.size + Int(turn) }

// Returns a key for each row, by which to sort them. A job's starts and stops are placed first, and
// then held behind its late rows. Those that are held keep the order in which they were placed.
fn find_keys(tied: [Event], roster: Roster) -> List<(Slot, Slot)> {
  var placed = List.filled_by(tied.size, at => slot(at, :unmoved))
  var earliest = List.filled(tied.size, slot(0, :first_start))
  for job, rows in restarts.rows_by_job(tied) {
    place_job(edit placed, rows, roster.is_running(job))
    if not rows.any(row => roster.is_quick_restart(row.event)) { continue }

    last_late = restarts.last_old_work(rows) else continue
    for row in rows {
      if row.event.action.is_start_or_stop() { earliest[row.at] = slot(last_late.at, :held) }
    }
  }

  List.filled_by(tied.size, at => (max(placed[at], earliest[at]), placed[at]))
}

// Sends a job's start to the front unless it's running, and its stops to the back unless it
// restarts.
fn place_job(edit slots: [Slot], rows: [Row], is_running: Bool) {
  var others = copy rows
  if not is_running and rows.find_where(row => row.event.action.is_start()) is some(first) {
    slots[others.remove(first).at] = slot(0, :first_start)
  }

  if others.any(row => row.event.action.is_start()) { return place_restart(edit slots, others) }
  for row in others {
    if row.event.action.is_stop() { slots[row.at] = slot(slots.size, :only_stop) }
  }
}

// A job may be requeued within the second of its last save and its next load. If a scheduler logs
// that apart from the job's own rows, it goes just before the new run's first row, or at the back
// if there's none. In the job's own logs, it stays where it's written.
fn place_restart(edit slots: [Slot], rows: [Row]) {
  (_, new_run) = restarts.split(rows)
  beginning = new_run.first()?.at else slots.size
  own_logs = restarts.own_logs(rows)
  last_starts = Map.of(rows.filter(row => row.event.action.is_start()), row => (row.log(), row.at))
  for row in rows {
    if own_logs.has(row.log()) { continue }
    slots[row.at] = match last_starts.get(row.log()) {
      none => slot(beginning, :old_stop)
      some(last_start) if row.at <= last_start => slot(beginning, :restart)
      some(_) => slot(slots.size, :new_stop)
    }
  }
}
