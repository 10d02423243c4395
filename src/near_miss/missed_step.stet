// Names the step that a motion lacks. A push is a step that isn't neutral.
part of near_miss

// The one step that the try lacks.
fn Try.missed_step(self) -> Step? {
  motion = @command.motion
  if not @command.buttons.is_empty() { return @lacking_step(motion.steps.size, under_way: []) }

  // Without a button, every movement is a press. So a whole motion gives nothing if it was already
  // made on the frame before, and every motion that's under way would be missing its end.
  if @is_made(motion) { return none }
  @lacking_step(motion.steps.size - 1, @under_way())
}

// The step before `end` that a plain try lacks, unless the player may only have got as far as a
// motion in `under_way`. If any of several would have done, it's the first of those that need the
// fewest stand-ins.
fn Try.lacking_step(self, end: Int, under_way: [Motion]) -> Step? {
  motion = @command.motion
  var candidates = List<(Step, Int)>()
  for forgiven in 0..min(motion.skips + 1, motion.steps.size) {
    for index, step in motion.steps[..end] {
      rest = without_step(motion, index, forgiven) else continue
      if not (@is_plain(rest) and @would_match(rest)) { continue }
      stand_ins = @stand_ins(rest)
      if under_way.any(start => @fits_as_well(start, rest, stand_ins)) { continue }
      if stand_ins == 0 { return step }
      candidates.push((step, stand_ins))
    }
  }

  candidates.min_by(((_, stand_ins)) => stand_ins)?.0
}

// Whether the player made enough of these steps to have meant them: more than one push, and more
// than the motion that came out has steps.
fn Try.is_plain(self, made: Motion) -> Bool { @has_more_pushes(made, max(@steps_explained, 1)) }

// Whether `start` accounts for the stick's path as well as `rest` does with its stand-ins.
fn Try.fits_as_well(self, start: Motion, rest: Motion, stand_ins: Int) -> Bool {
  @stand_ins(start) <= stand_ins
    and not @has_more_pushes(rest, start.steps.count(is_push) - start.skips)
}

// Whether the stick made a motion with more than `count` of its pushes, not counting skipped ones.
fn Try.has_more_pushes(self, motion: Motion, count: Int) -> Bool {
  pushes = motion.steps.count(is_push)
  pushes > count and @is_made(Motion { ..motion, skips: min(motion.skips, pushes - count - 1) })
}

// The beginnings of the motion that the stick has just made, and that its last push would complete.
fn Try.under_way(self) -> List<Motion> {
  motion = @command.motion
  var starts = List<Motion>()
  for skips in 0..min(motion.skips + 1, motion.steps.size) {
    for forgiven in 0..=skips {
      start = without_last_push(motion, forgiven, skips - forgiven) else continue
      if @is_made(start) { starts.push(start) }
    }
  }

  starts
}

// How many steps of `made` the stick met only at a diagonal that another step of the whole motion
// names, as when ↘ stands in for toward →.
fn Try.stand_ins(self, made: Motion) -> Int {
  // Each step in turn is narrowed to one direction, which mustn't make strays of its others.
  var narrowed = Motion { ..made, is_strict: false }, count = 0
  for index, step in made.steps {
    named = @command.motion.steps
      .map(other => other.direction())
      .filter(held => held != step.direction() and step.accepts(held))

    if named.is_empty() { continue }
    own = Direction.all.filter(held => step.accepts(held) and not named.has(held))
    if own.first_where(held => @is_made(with_step(narrowed, index, :at(held)))) is some(held) {
      narrowed.steps[index] = :at(held)
    } else {
      count += 1
    }
  }

  count
}

fn Try.is_made(self, motion: Motion) -> Bool { motion.is_made(@trail, @timing) }

// What's left of a motion if the step at `index` is missed. Taking off an end makes an end of its
// neighbor, which the matcher then can't skip, so this also takes off `forgiven` steps beside it.
// Returns none if one of those is a charge, or if there's no missed end for them to be beside.
fn without_step(motion: Motion, index: Size, forgiven: Size) -> Motion? {
  require index < motion.steps.size and forgiven < motion.steps.size and forgiven <= motion.skips

  if forgiven > 0 and 0 < index < motion.steps.size - 1 { return none }
  first = max(index - forgiven, 0)
  end = first + forgiven + 1
  if any at in first..end { at != index and motion.steps[at] is :charge(_, _) } { return none }
  steps = motion.steps[..first] + motion.steps[end..]
  Motion { ..motion, steps, skips: motion.skips - forgiven }
}

// What's left of a motion without its last push, the neutral steps that lead up to that, and
// `forgiven` steps before those. Returns none if one of those is a charge or the first step.
// `skips` is how many of the rest may be missed.
fn without_last_push(motion: Motion, forgiven: Size, skips: Size) -> Motion? {
  last = try motion.steps.find_last_where(is_push)
  end = (try motion.steps[..last].find_last_where(is_push)) + 1
  if forgiven >= end { return none }
  if motion.steps[end - forgiven..end].any(step => step is :charge(_, _)) { return none }
  steps = motion.steps[..end - forgiven] + motion.steps[last + 1..]
  Motion { ..motion, steps, skips }
}

fn is_push(step: Step) -> Bool { step.direction() is not :neutral }

fn with_step(motion: Motion, index: Size, step: Step) -> Motion {
  require index < motion.steps.size

  Motion { ..motion, steps: motion.steps[..index] + [step] + motion.steps[index + 1..] }
}
