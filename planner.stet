// Compares plans for the next few chunks, and picks the best.

import ./outlook { Outlook, is_within, smaller_is_safer }
import ./stream { Cap, Quality, no_cap }
import ./throughput { Span }

pub data Goals {
  // What a plan should leave in the buffer, for the chunks that are too far ahead to see. It may
  // dip lower on the way. Forbidding that tripled the switches on a steady link, and saved few
  // stalls.
  reserve: Span,

  // The quality of the chunk before the plan's first, if there was one.
  previous: Quality?,

  // What a switch of one step costs, as a percentage of what one step gains for an average chunk.
  switch_cost: u16,

  // A plan only goes above this for a smaller size, and only if no plan within it is as safe.
  cap: Cap = no_cap,
}

// How a plan turns out. Each field matters only when those above it are equal, so no amount of
// quality makes up for a stall.
data Outcome {
  stall: i128,

  // The first chunk's size, if nothing is buffered. Playback is then held up by each of its bytes,
  // even when two sizes round to the same stall.
  stalled_bytes: Int,
  chunks_above_cap: Int,
  short_of_reserve: i128,
  score: i128,
}

// Examines the baseline plan, and every plan that switches quality at most once. Only a plan's
// first choice is acted on before the next is made, so a stream can still switch at every chunk.
pub fn best_plan(outlook: Outlook, goals: Goals) -> List<Quality> {
  proved require outlook.is_sound()

  // This covers every plan that there is, and not only those that are examined.
  claim outlook.is_safest(result)

  // This covers those that are examined, and the rule for ties.
  claim is_best(outlook, goals, result)

  // Only the first choice is acted on, so a stall that can't be avoided isn't brought forward.
  claim outlook.is_prompt(result[0])
  claim if outlook.buffered == 0s { outlook.takes_fewest_bytes(result[..1]) }

  // The cap is only passed where it has to be, and never for more bytes.
  claim if outlook.is_safe_to_keep_to(goals.cap) { is_within(result, goals.cap) }
  claim outlook.saves_bytes_above(result, goals.cap)

  baseline = baseline_plan(outlook, goals)
  var best = copy baseline, best_outcome = judge(outlook, goals, best)

  size = outlook.chunks.size
  quality_count = outlook.chunks[0].sizes.size
  var plan = List<Quality>.filled(size, 0)
  for first in 0..quality_count {
    invariant if outlook.buffered == 0s {
      best_outcome.stalled_bytes == outlook.chunks[0].sizes[best[0]]
        and best_outcome.stalled_bytes <= outlook.chunks[0].sizes[baseline[0]]
    }

    invariant is_leading(outlook, goals, baseline, best, best_outcome)

    // The plans that start lower than `first` have all been examined, and the best of them leads.
    invariant best == baseline or best[0] < first
    invariant wins_up_to(outlook, goals, baseline, best, first, 0, 0)

    for second in 0..quality_count {
      invariant wins_up_to(outlook, goals, baseline, best, first, second, 0)

      // With one quality, it makes no difference where the switch is.
      switch_end = if first == second { 2 } else { size }
      for switch_at in 1..switch_end {
        invariant is_leading(outlook, goals, baseline, best, best_outcome)
        invariant best == baseline or best[0] <= first
        invariant wins_up_to(outlook, goals, baseline, best, first, second, switch_at)

        for at in 0..size {
          plan[at] = if at < switch_at { first } else { second }
        }

        prove switches_at(plan, switch_at)
        if max(first, second) > goals.cap and not only_exceeds_with(goals.cap, baseline, plan) {
          continue
        }

        outcome = judge(outlook, goals, plan)
        if outcome.is_better_than(best_outcome) {
          swap(edit best, edit plan)
          best_outcome = outcome
        }
      }
    }
  }

  proof smaller_is_safer(outlook, outlook.smallest_at_any_quality(goals.cap), best)
  best
}

// Returns the plan that the others have to beat, which is as safe as any. It's the smallest within
// the cap, unless the smallest at any quality is safer. That can happen because a better quality
// may be smaller than a worse one.
fn baseline_plan(outlook: Outlook, goals: Goals) -> List<Quality> {
  proved require outlook.is_sound()

  claim is_baseline_plan(outlook, goals, result)
  claim outlook.is_as_safe_as_any(result) and outlook.saves_bytes_above(result, goals.cap)
  claim if outlook.is_safe_to_keep_to(goals.cap) { is_within(result, goals.cap) }

  smallest = outlook.smallest_at_any_quality(goals.cap)
  prove every other: List<Quality> {
    if outlook.is_plan(other) { outlook.stall_of(smallest) <= outlook.stall_of(other) }
  } by {
    if outlook.is_plan(other) { smaller_is_safer(outlook, smallest, other) }
  }

  if smallest.all(quality => quality <= goals.cap) { return smallest }

  within = outlook.smallest_within_cap(goals.cap)
  prove every other: List<Quality> {
    if outlook.is_plan(other) and is_within(other, goals.cap) {
      outlook.stall_of(within) <= outlook.stall_of(other)
    }
  } by {
    if outlook.is_plan(other) and is_within(other, goals.cap) {
      smaller_is_safer(outlook, within, other)
    }
  }

  is_safer = judge(outlook, goals, smallest).is_better_than(judge(outlook, goals, within))
  if is_safer { smallest } else { within }
}

// Whether each quality of a plan that's above the cap is the one that `baseline` has there.
fn only_exceeds_with(cap: Cap, baseline: [Quality], plan: [Quality]) -> Bool {
  proved require baseline.size == plan.size

  claim result == is_allowed(cap, baseline, plan)

  for at, quality in plan {
    if quality > cap and quality != baseline[at] { return false }
  }

  true
}

fn judge(outlook: Outlook, goals: Goals, plan: [Quality]) -> Outcome {
  proved require outlook.is_sound() and outlook.is_plan(plan)

  claim result.stall == outlook.stall_of(plan)
  claim result.rank() == rank_of(outlook, goals, plan)

  prediction = outlook.predict(plan)

  // With no cap the count would be 0 anyway. It's skipped for speed, since every plan is judged.
  chunks_above_cap = if goals.cap == no_cap {
    0
  } else {
    plan.count(quality => quality > goals.cap)
  }

  Outcome {
    stall: prediction.stall,
    stalled_bytes: if outlook.buffered == 0s { outlook.chunks[0].sizes[plan[0]] } else { 0 },
    chunks_above_cap,
    short_of_reserve: max(goals.reserve.micros() - prediction.buffered, 0),
    score: score(outlook, goals, plan),
  }
}

// Lower is better in every field but the score, so the two scores change sides. Negating them would
// do the same, but could overflow.
fn Outcome.is_better_than(self, other: Outcome) -> Bool {
  (@stall, @stalled_bytes, @chunks_above_cap, @short_of_reserve, other.score)
    < (other.stall, other.stalled_bytes, other.chunks_above_cap, other.short_of_reserve, @score)
}

// Quality times duration, less the cost of the switches. It's scaled up by 100 times the plan's
// size, so that the percentage and the average need no division. A stream lasts at most 2^60
// microseconds, so overflowing would take 2^51 sizes in one plan, which no memory holds.
pub fn score(outlook: Outlook, goals: Goals, plan: [Quality]) -> i128 {
  proved require outlook.is_plan(plan)

  claim result == score_of(outlook, goals, plan)

  var detail: i128 = 0, length: i128 = 0, steps: i128 = 0, previous = goals.previous
  for at, quality in plan {
    invariant detail == detail_of(outlook, plan[..at]) and steps == steps_of(goals, plan[..at])
    invariant length == length_of(outlook, plan[..at])
    invariant previous == if at == 0 { goals.previous } else { plan[at - 1] }

    micros = outlook.micros_gained(at)
    detail += i128(quality) * micros
    length += micros
    if previous is some(before) { steps += (quality - before).abs() }
    previous = quality
  }

  detail * 100 * plan.size - steps * goals.switch_cost * length
}

// The claims are written in terms of these definitions.

// Whether this is the plan that wins among those that are examined.
pub spec fn is_best(outlook: Outlook, goals: Goals, plan: [Quality]) -> Bool {
  any baseline: List<Quality> {
    is_baseline_plan(outlook, goals, baseline)
      and is_contender(outlook, goals, baseline, plan)
      and every other: List<Quality> {
        every at in 1..=other.size {
          if outlook.is_plan(other)
              and switches_at(other, at)
              and is_allowed(goals.cap, baseline, other) {
            wins(outlook, goals, baseline, plan, other)
          }
        }
      }
  }
}

// Whether this is the smallest plan within the cap, if it's safe to keep to that, or else the
// smallest at any quality.
spec fn is_baseline_plan(outlook: Outlook, goals: Goals, plan: [Quality]) -> Bool {
  if outlook.is_safe_to_keep_to(goals.cap) {
    outlook.is_smallest_within_cap(plan, goals.cap)
  } else {
    outlook.is_smallest_at_any_quality(plan, goals.cap)
  }
}

spec fn is_allowed(cap: Cap, baseline: [Quality], plan: [Quality]) -> Bool {
  every at, quality in plan { quality <= cap or baseline.get(at) == quality }
}

// Whether a plan keeps one quality before this position, and one from there on.
spec fn switches_at(plan: [Quality], position: Int) -> Bool {
  every at, quality in plan {
    quality == if at < position { plan[0] } else { plan[plan.size - 1] }
  }
}

// Whether a plan is the baseline, or switches at most once and is better than that.
spec fn is_contender(outlook: Outlook, goals: Goals, baseline: [Quality], plan: [Quality]) -> Bool {
  plan == baseline
    or (outlook.is_plan(plan)
      and is_allowed(goals.cap, baseline, plan)
      and rank_of(outlook, goals, plan) < rank_of(outlook, goals, baseline)
      and any at in 1..=plan.size { switches_at(plan, at) })
}

// If plans tie, the baseline wins, and then the one with the lower first quality.
spec fn wins(
  outlook: Outlook,
  goals: Goals,
  baseline: [Quality],
  plan: [Quality],
  other: [Quality],
) -> Bool {
  ours = rank_of(outlook, goals, plan)
  theirs = rank_of(outlook, goals, other)
  ours < theirs
    or (ours == theirs and (plan == baseline or (plan.first() else 0) <= (other.first() else 0)))
}

// Lower is better, and each part matters only when those before it are equal.
spec fn rank_of(outlook: Outlook, goals: Goals, plan: [Quality]) -> (Int, Int, Int, Int, Int) {
  first_size = outlook.chunks.first()?.sizes.get(plan.first() else 0) else 0
  (
    outlook.stall_of(plan),
    if outlook.buffered == 0s { first_size } else { 0 },
    plan.count(quality => quality > goals.cap),
    max(goals.reserve.micros() - outlook.level_after(plan), 0),
    -score_of(outlook, goals, plan),
  )
}

// An outcome's fields, in the form that `rank_of` gives.
spec fn Outcome.rank(self) -> (Int, Int, Int, Int, Int) {
  (@stall, @stalled_bytes, @chunks_above_cap, @short_of_reserve, -@score)
}

spec fn score_of(outlook: Outlook, goals: Goals, plan: [Quality]) -> Int {
  detail_of(outlook, plan) * 100 * plan.size
    - steps_of(goals, plan) * goals.switch_cost * length_of(outlook, plan)
}

// The total duration of a plan's chunks.
spec fn length_of(outlook: Outlook, plan: [Quality]) -> Int {
  if plan.size == 0 { return 0 }
  length_of(outlook, plan[..plan.size - 1]) + outlook.duration_of(plan.size - 1)
}

// Each chunk's quality times its duration.
spec fn detail_of(outlook: Outlook, plan: [Quality]) -> Int {
  quality = plan.last() else return 0
  detail_of(outlook, plan[..plan.size - 1]) + quality * outlook.duration_of(plan.size - 1)
}

// How many steps the quality moves, up or down, from the chunk before the plan to its last.
spec fn steps_of(goals: Goals, plan: [Quality]) -> Int {
  quality = plan.last() else return 0
  earlier = plan[..plan.size - 1]
  before = earlier.last() else goals.previous else quality
  steps_of(goals, earlier) + max(quality - before, before - quality)
}

// These two say how far the search has got.

spec fn is_leading(
  outlook: Outlook,
  goals: Goals,
  baseline: [Quality],
  best: [Quality],
  outcome: Outcome,
) -> Bool {
  outlook.is_plan(best)
    and is_contender(outlook, goals, baseline, best)
    and outcome.rank() == rank_of(outlook, goals, best)
}

spec fn wins_up_to(
  outlook: Outlook,
  goals: Goals,
  baseline: [Quality],
  best: [Quality],
  first: Int,
  second: Int,
  switch_at: Int,
) -> Bool {
  every other: List<Quality> {
    every at in 1..=other.size {
      if outlook.is_plan(other)
          and switches_at(other, at)
          and is_allowed(goals.cap, baseline, other)
          and (other[0], other[other.size - 1], at) < (first, second, switch_at) {
        wins(outlook, goals, baseline, best, other)
      }
    }
  }
}
