// Why nobody envies a classmate: a student eats from their top choices until the last of those
// runs out, and nobody can eat from them for longer than that.
part of eating

pub spec fn share_among(ranking: [Size], run_outs: [Nat], wanted: [Size]) -> Int {
  range_list(0, run_outs.size).sum(project => share_if_wanted(ranking, run_outs, wanted, project))
}

pub spec fn share_if_wanted(ranking: [Size], run_outs: [Nat], wanted: [Size], project: Int) -> Int {
  if wanted.any(each => each == project) { share(ranking, run_outs, project) } else { 0 }
}

// What a ranking's last choice adds to the share.
proof fn last_choice_adds(ranking: [Size], run_outs: [Nat], wanted: [Size]) {
  require ranking.size > 0, ranks_only(ranking, run_outs.size)

  spec last = ranking[ranking.size - 1]
  spec preferred = ranking[..ranking.size - 1]
  claim share_among(ranking, run_outs, wanted)
    == share_among(preferred, run_outs, wanted)
      + if wanted.has(last) { finish(ranking, run_outs) - finish(preferred, run_outs) } else { 0 }

  sum_differs_at(
    range_list(0, run_outs.size),
    last,
    project => share_if_wanted(ranking, run_outs, wanted, project),
    project => share_if_wanted(preferred, run_outs, wanted, project),
  )
}

pub proof fn eats_only_until_all_run_out(ranking: [Size], run_outs: [Nat], wanted: [Size]) {
  require ranks_only(ranking, run_outs.size)
  claim share_among(ranking, run_outs, wanted)
    <= min(finish(wanted, run_outs), finish(ranking, run_outs))

  if ranking.size > 0 {
    eats_only_until_all_run_out(ranking[..ranking.size - 1], run_outs, wanted)
    last_choice_adds(ranking, run_outs, wanted)
  }
}

pub proof fn eats_until_top_choices_run_out(ranking: [Size], run_outs: [Nat], top: Int) {
  require ranks_only(ranking, run_outs.size), 0 <= top <= ranking.size
  claim share_among(ranking, run_outs, ranking[..top]) >= finish(ranking[..top], run_outs)

  first_choices_add_up(ranking, run_outs, top, ranking.size)
}

proof fn first_choices_add_up(ranking: [Size], run_outs: [Nat], top: Int, count: Int) {
  require ranks_only(ranking, run_outs.size), 0 <= top <= ranking.size, 0 <= count <= ranking.size
  decreases count
  claim share_among(ranking[..count], run_outs, ranking[..top])
    >= finish(ranking[..min(count, top)], run_outs)

  if count > 0 {
    first_choices_add_up(ranking, run_outs, top, count - 1)
    last_choice_adds(ranking[..count], run_outs, ranking[..top])
  }
}
