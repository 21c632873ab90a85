// Why ordering the logs takes time in proportion to their size. All of the work is paid for by
// taking a step or by getting past a link, and neither is ever done twice.
part of orderings

spec fn keeps_places(history: History, cut: [Int], passed: [Int]) -> Bool {
  opaque

  history.is_cut(cut)
    and passed.size == cut.size
    and every process, count in passed { history.are_sent(cut, process, count) }
}

spec fn progress(history: History, cut: [Int], passed: [Int]) -> Int {
  opaque

  10 * cut.sum() + history.links.count(link => includes(cut, link.received)) + passed.sum()
}

proof fn place_is_kept(history: History, cut: [Int], before: [Int], passed: [Int], process: Int) {
  require keeps_places(history, cut, before) and 0 <= process < cut.size and passed.size == cut.size
  require passed == before.with_item_at(process, passed[process])
  require history.are_sent(cut, process, passed[process])
  claim keeps_places(history, cut, passed)
  claim progress(history, cut, passed)
    == progress(history, cut, before) + passed[process] - before[process]
}

proof fn step_makes_progress(
  history: History,
  cut: [Int],
  passed: [Int],
  next: [Int],
  next_passed: [Int],
  process: Int,
) {
  require keeps_places(history, cut, passed)
    and 0 <= process < cut.size
    and cut[process] < history.end[process]
  require next == stepped(cut, process) and next_passed == passed.with_item_at(process, 0)
  claim keeps_places(history, next, next_passed)
  claim progress(history, next, next_passed)
    == progress(history, cut, passed)
      + 10
      + history.arrival_count(process, cut[process] + 1)
      - passed[process]
}

proof fn progress_is_limited(history: History, cut: [Int], passed: [Int]) {
  require keeps_places(history, cut, passed)
  claim progress(history, cut, passed) <= 10 * history.end.sum() + history.links.size

  passed_links_are_waiting(history, cut, passed, cut.size)
}

proof fn passed_links_are_waiting(history: History, cut: [Int], passed: [Int], count: Int) {
  require keeps_places(history, cut, passed) and 0 <= count <= cut.size
  claim passed[..count].sum() <= history.links.count(
    link => link.received.process < count and not includes(cut, link.received)
  )
  decreases count

  if count > 0 { passed_links_are_waiting(history, cut, passed, count - 1) }
}
