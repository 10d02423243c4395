// Names the step that a motion lacks. A push is a step that isn't neutral.
part of near_miss

// The one step that a try lacks. If any of several would have done, it's the first of those that
// need the fewest stand-ins.
fn Try.missed_step(self) -> Step? {
  // Without a button, a whole motion gives nothing if it was already made on the frame before.
  motion = @command.motion
  if @command.buttons.is_empty() and motion.is_made(@trail, @timing) { return none }
  under_way = if @command.buttons.is_empty() { @under_way(motion) } else { [] }
  var candidates = List<(Step, Int)>()
  for forgiven in 0..min(motion.skips + 1, motion.steps.size) {
    for index, step in motion.steps {
      // Without a button, every motion that's under way would be missing its end.
      if @command.buttons.is_empty() and index == motion.steps.size - 1 { continue }
      rest = without_step(motion, index, forgiven) else continue
      if not (@is_a_try(rest, @steps_explained) and @would_match(rest)) { continue }

      // The last push could be the one that's lacking, if that fits the stick's path no worse.
      stand_ins = @stand_ins(rest, motion)
      could_be_last = under_way.any(
        start => @stand_ins(start, motion) <= stand_ins
          and not @is_a_try(rest, start.steps.count(is_push) - start.skips)
      )

      if could_be_last { continue }
      if stand_ins == 0 { return step }
      candidates.push((step, stand_ins))
    }
  }

  candidates.min_by(((_, stand_ins)) => stand_ins)?.0
}

// The beginnings of a motion that the stick has just made, and that its last push would complete.
fn Try.under_way(self, motion: Motion) -> List<Motion> {
  var starts = List<Motion>()
  for skips in 0..min(motion.skips + 1, motion.steps.size) {
    for forgiven in 0..=skips {
      start = without_last_push(motion, forgiven, skips - forgiven) else continue
      if start.is_made(@trail, @timing) { starts.push(start) }
    }
  }

  starts
}

// How many steps of `made` the stick met only at a diagonal that another step of the whole motion
// names, as when ↘ stands in for toward →.
fn Try.stand_ins(self, made: Motion, whole: Motion) -> Int {
  // Each step in turn is narrowed to one direction, which mustn't make strays of its others.
  var narrowed = Motion { ..made, is_strict: false }, count = 0
  for index, step in made.steps {
    named = whole.steps
      .map(other => other.direction())
      .filter(held => held != step.direction() and step.accepts(held))

    if named.is_empty() { continue }
    own = Direction.all.filter(held => step.accepts(held) and not named.has(held))
    if own.first_where(held => with_step(narrowed, index, :at(held)).is_made(@trail, @timing))
        is some(held) {
      narrowed.steps[index] = :at(held)
    } else {
      count += 1
    }
  }

  count
}

// Whether the player made enough of these steps to have meant them: more than one, and more than
// the motion that came out has. A resting stick doesn't count, and nor does a step that's skipped.
fn Try.is_a_try(self, motion: Motion, explained: Int) -> Bool {
  pushes = motion.steps.count(is_push)
  needed = max(explained, 1)
  pushes > needed
    and Motion { ..motion, skips: min(motion.skips, pushes - needed - 1) }.is_made(@trail, @timing)
}

// What's left of a motion if the step at `index` is missed. Taking off an end makes an end of its
// neighbor, which the matcher then can't skip, so this also takes off `forgiven` steps beside it.
// Returns none if one of those is a charge, or if there's no missed end for them to be beside.
fn without_step(motion: Motion, index: Size, forgiven: Size) -> Motion? {
  require index < motion.steps.size and forgiven < motion.steps.size and forgiven <= motion.skips

  if forgiven > 0 and 0 < index < motion.steps.size - 1 { return none }
  first = max(index - forgiven, 0)
  end = first + forgiven + 1
  if any at in first..end { at != index and motion.steps[at] is :charge(_, _) } { return none }
  steps = motion.steps[..first] + motion.steps[end..]
  Motion { ..motion, steps, skips: motion.skips - forgiven }
}

// What's left of a motion without its last push, the neutral steps that lead up to that, and
// `forgiven` steps before those. Returns none if one of those is a charge or the first step.
// `skips` is how many of the rest may be missed.
fn without_last_push(motion: Motion, forgiven: Size, skips: Size) -> Motion? {
  last = try motion.steps.find_last_where(is_push)
  end = (try motion.steps[..last].find_last_where(is_push)) + 1
  if forgiven >= end { return none }
  if motion.steps[end - forgiven..end].any(step => step is :charge(_, _)) { return none }
  steps = motion.steps[..end - forgiven] + motion.steps[last + 1..]
  Motion { ..motion, steps, skips }
}

fn is_push(step: Step) -> Bool { step.direction() is not :neutral }

fn with_step(motion: Motion, index: Size, step: Step) -> Motion {
  require index < motion.steps.size

  Motion { ..motion, steps: motion.steps[..index] + [step] + motion.steps[index + 1..] }
}
