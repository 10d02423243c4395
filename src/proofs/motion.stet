// Why the search in motion.stet, which puts each step as late as it can, agrees with the rule.
part of motion

// The frames on which a step may be are those of this range.
spec fn has_range(trial: Trial, earliest: Int, latest: Int) -> Bool {
  every frame in 0..trial.all.size { trial.is_in_time(frame) == (earliest <= frame <= latest) }
}

// Where a step began, for the last frame of a range on which it's met.
spec fn last_start(step: Step, all: [Direction], earliest: Int, latest: Int) -> Int? {
  decreases max(latest - earliest + 1, 0)

  if latest < earliest { return none }
  if is_met(step, all, latest) { return start_of(step, all, latest) }
  last_start(step, all, earliest, latest - 1)
}

// Where the step at `index` began, if it's put as late as it can be before the next one's start.
spec fn placed(trial: Trial, index: Int, earliest: Int, next: Int?) -> Int? {
  last_start(try trial.motion.steps.get(index), trial.all, earliest, (try next) - 1)
}

spec fn is_optional(motion: Motion, index: Int) -> Bool {
  index > 0 and motion.steps.get(index) is some(:at(_) | :toward(_))
}

spec fn later_of(a: Int?, b: Int?) -> Int? {
  if a is some(first) and b is some(second) { max(first, second) } else { a else b }
}

// What `starts[missed]` becomes once the step at `index` has been placed or missed.
spec fn next_start(trial: Trial, index: Int, earliest: Int, starts: [Int?], missed: Int) -> Int? {
  require 0 <= missed < starts.size

  start = placed(trial, index, earliest, starts[missed])
  if missed > 0 and is_optional(trial.motion, index) {
    later_of(start, starts[missed - 1])
  } else {
    start
  }
}

// Whether the first `count` steps lead up to a start, when `missed` later ones have been missed.
spec fn leads_to(trial: Trial, count: Int, missed: Int, start: Int?) -> Bool {
  start is some(before) and trial.leads_up(count, trial.motion.skips - missed, before)
}

// The search's invariant, when `count` steps are left. The motion was made just if they lead up to
// one of the starts, and that one needn't have missed more steps than the search has passed.
spec fn is_searching(trial: Trial, count: Int, starts: [Int?]) -> Bool {
  size = trial.motion.steps.size
  if starts.size != min(trial.motion.skips, size) + 1 { return false }
  if trial.is_made() {
    any missed in 0..min(starts.size, size - count) {
      leads_to(trial, count, missed, starts[missed])
    }
  } else {
    every missed in 0..starts.size { not leads_to(trial, count, missed, starts[missed]) }
  }
}

proof fn search_starts(trial: Trial, earliest: Int, latest: Int) {
  require trial.motion.steps.size > 0 and has_range(trial, earliest, latest)
  require latest <= trial.timing.finish_by

  spec (steps, skips) = (trial.motion.steps, trial.motion.skips)
  spec count = steps.size - 1
  spec from = max(earliest, trial.timing.finish_from)
  spec start = last_start(steps[count], trial.all, from, latest)
  claim trial.is_made() == leads_to(trial, count, 0, start)
  claim every missed in 0..skips + 1 {
    if leads_to(trial, count, missed, start) { trial.is_made() }
  }

  latest_will_do(trial, count, 0, from, latest)
  if start is some(before) {
    prove every missed in 0..skips + 1 {
      if leads_to(trial, count, missed, start) { leads_to(trial, count, 0, start) }
    } by {
      more_skips_help(trial, count, skips - missed, skips, before)
    }
  }
}

proof fn search_goes_on(
  trial: Trial,
  index: Int,
  earliest: Int,
  latest: Int,
  starts: [Int?],
  next: [Int?],
) {
  require 0 <= index < trial.motion.steps.size - 1 and has_range(trial, earliest, latest)
  require every start in starts { (start else latest) <= latest }
  require is_searching(trial, index + 1, starts) and next.size == starts.size
  require every at in 0..next.size { next[at] == next_start(trial, index, earliest, starts, at) }
  claim is_searching(trial, index, next)

  // If the steps lead up to a new start, they led up to one that it came from.
  prove every at in 0..next.size {
    if leads_to(trial, index, at, next[at]) {
      leads_to(trial, index + 1, at, starts[at])
        or (at > 0 and leads_to(trial, index + 1, at - 1, starts[at - 1]))
    }
  }

  // If they led up to an old start, they lead up to one that came from it.
  prove every at in 0..min(starts.size, trial.motion.steps.size - index - 1) {
    if leads_to(trial, index + 1, at, starts[at]) {
      leads_to(trial, index, at, next[at])
        or (at + 1 < next.size and leads_to(trial, index, at + 1, next[at + 1]))
    }
  } by {
    placed_or_missed(trial, index, at, earliest, latest, starts[at])
  }
}

proof fn placed_or_missed(
  trial: Trial,
  index: Int,
  missed: Int,
  earliest: Int,
  latest: Int,
  next: Int?,
) {
  require 0 <= index < trial.motion.steps.size and has_range(trial, earliest, latest)
  require (next else latest) <= latest

  spec may_miss = missed < trial.motion.skips and is_optional(trial.motion, index)
  claim leads_to(trial, index + 1, missed, next)
    == (leads_to(trial, index, missed, placed(trial, index, earliest, next))
      or (may_miss and leads_to(trial, index, missed + 1, next)))

  if next is some(before) { latest_will_do(trial, index, missed, earliest, before - 1) }
}

// If a step can go anywhere in a range, it can go on the last frame there that meets it.
proof fn latest_will_do(trial: Trial, index: Int, missed: Int, earliest: Int, latest: Int) {
  require 0 <= index < trial.motion.steps.size

  spec step = trial.motion.steps[index]
  spec all = trial.all
  spec skips = trial.motion.skips - missed
  claim leads_to(trial, index, missed, last_start(step, all, earliest, latest))
    == any frame in earliest..latest + 1 {
      is_met(step, all, frame) and trial.leads_up(index, skips, start_of(step, all, frame))
    }

  if last_start(step, all, earliest, latest) is some(start) {
    prove every frame in earliest..latest + 1 {
      if is_met(step, all, frame) and trial.leads_up(index, skips, start_of(step, all, frame)) {
        trial.leads_up(index, skips, start)
      }
    } by {
      more_room_helps(trial, index, skips, start_of(step, all, frame), start)
    }
  }
}

proof fn more_room_helps(trial: Trial, count: Int, skips: Int, before: Int, after: Int) {
  require before <= after
  decreases max(count, 0)
  claim if trial.leads_up(count, skips, before) { trial.leads_up(count, skips, after) }

  if count > 0 { more_room_helps(trial, count - 1, skips - 1, before, after) }
}

proof fn more_skips_help(trial: Trial, count: Int, skips: Int, more: Int, before: Int) {
  require skips <= more
  decreases max(count, 0)
  claim if trial.leads_up(count, skips, before) { trial.leads_up(count, more, before) }

  if trial.motion.steps.get(count - 1) is some(step) {
    more_skips_help(trial, count - 1, skips - 1, more - 1, before)
    prove every frame in 0..before {
      if trial.leads_up(count - 1, skips, start_of(step, trial.all, frame)) {
        trial.leads_up(count - 1, more, start_of(step, trial.all, frame))
      }
    } by {
      more_skips_help(trial, count - 1, skips, more, start_of(step, trial.all, frame))
    }
  }
}
