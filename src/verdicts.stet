// Which records a search selected as it counted back for `--last`. It then reads them again, and to
// match each one twice could take it over twice as long as a plain read.

// The records from number `after + 1` to number `last`, which are all readable.
pub data Run { after: Size, last: Size, is_selected: Bool }

// `runs` is newest first.
pub type Verdicts { max_runs: Size, runs: List<Run> }

pub fn Verdicts.new(max_runs: Size) -> Verdicts { Verdicts { max_runs, runs: [] } }

// Remembers a run that's older than all the others, if there's room.
pub fn Verdicts.add(edit self, run: Run) {
  if @runs.last() is some(oldest)
      and oldest.after == run.last
      and oldest.is_selected == run.is_selected {
    @runs[@runs.size - 1].after = run.after
  } else if @runs.size < @max_runs {
    @runs.push(run)
  }
}

// Returns whether a record was selected, or none if that isn't remembered.
pub fn Verdicts.get(self, number: Size) -> Bool? {
  run = try @runs.get(@runs.partition_point(each => each.after >= number))
  if run.after < number <= run.last { run.is_selected } else { none }
}
