// Finds the rows at which the log leaves room for doubt, and says how each was read.

import ./events { Action, Event, Problem }

// `first_saves` and `first_loads` have each file's first row at the latest time that it has one.
type Watch {
  found: List<Problem> = [],
  running: Map<Text, Event> = Map(),  // each job's latest row
  saving: Map<Text, Event> = Map(),   // a save that began after the file's last completed one
  first_saves: Map<Text, Event> = Map(),
  first_loads: Map<Text, Event> = Map(),
  results: Set<Text> = Set(),
}

// The events have to be in order of time. The warnings are in the order of their rows.
pub fn find(ordered: [Event]) -> List<Problem> {
  var watch = Watch {}
  for event in ordered { watch.see(event) }

  for _, event in watch.running { watch.found.push(no_end(event)) }

  watch.found.sorted_by(warning => (warning.place.log, warning.place.line))
}

fn no_end(last: Event) -> Problem {
  last.problem("{last.job} has no kill or end, so it's counted up to this row")
}

fn Watch.see(edit self, event: Event) {
  previous = @running.swap_remove(event.job)
  if not event.action.is_stop() { @running[event.job] = event }

  match event.action {
    :start(_) => if previous is some(last) { @found.push(no_end(last)) }
    :load(file, _) => @see_load(event, file)
    :saving(file, _) => @saving[file] = event
    :saved(file, _) => {
      @saving.swap_remove(file)
      if is_tied(@first_saves.get(file), event) or is_tied(@first_loads.get(file), event) {
        @found.push(tie(event, file))
      }

      keep_first(edit @first_saves, file, event)
    }
    :result(name, _) => {
      if @results.has(name) {
        @found.push(event.problem("this replaces the earlier result {name}"))
      }

      @results.add(name)
    }
    :step(_) | :kill(_) | :end(_) => {}
  }
}

fn Watch.see_load(edit self, event: Event, file: Str) {
  if not @first_saves.has(file) {
    @found.push(event.problem("{file} is from outside the log, so the work in it isn't counted"))
  } else if @saving.get(file) is some(save) {
    @found.push(
      event.problem(
        "{save.job} hadn't finished saving {file}, so this loads the last completed save"
      )
    )
  }

  if is_tied(@first_saves.get(file), event) { @found.push(tie(event, file)) }
  keep_first(edit @first_loads, file, event)
}

// Within one log, the order of the rows settles a tie. Between two logs, nothing does.
fn is_tied(earlier: read Event?, event: Event) -> Bool {
  earlier is some(other) and other.time == event.time and other.place.log != event.place.log
}

fn tie(event: Event, file: Str) -> Problem {
  event.problem("another log uses {file} at the same time, and this row is taken to be the later")
}

fn keep_first(edit firsts: Map<Text, Event>, file: Str, event: Event) {
  if firsts.get(file)?.time != event.time { firsts[file] = event }
}
