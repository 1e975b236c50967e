// Lemmas that dating one run leaves the others as they were.
part of dating

proof fn run_stays_dated(
  schedule: Schedule,
  all_notes: [Note],
  run: Int,
  before: [RunConflict],
  after: [RunConflict],
  had: [Verdict],
  has: [Verdict],
) {
  require is_run_dated(schedule, all_notes, run, before, had)
  require had.size == all_notes.size, has.size == all_notes.size
  require every index, note in all_notes { note.run != run or has[index] == had[index] }
  require conflicts_in(before, run) == conflicts_in(after, run)
  claim is_run_dated(schedule, all_notes, run, after, has)
}
