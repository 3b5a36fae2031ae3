// Why nobody envies a classmate: a student eats from their top choices until the last of those
// closes, and nobody can eat from them for longer than that.
part of eating

pub spec fn share_among(ranking: [Size], closes: [Nat], wanted: [Size]) -> Int {
  range_list(0, closes.size).sum(project => share_if_wanted(ranking, closes, wanted, project))
}

pub spec fn share_if_wanted(ranking: [Size], closes: [Nat], wanted: [Size], project: Int) -> Int {
  if wanted.any(each => each == project) { share(ranking, closes, project) } else { 0 }
}

// What a ranking's last choice adds to the share.
proof fn last_choice_adds(ranking: [Size], closes: [Nat], wanted: [Size]) {
  require ranking.size > 0, ranks_only(ranking, closes.size)

  spec last = ranking[ranking.size - 1]
  spec preferred = ranking[..ranking.size - 1]
  claim share_among(ranking, closes, wanted)
    == share_among(preferred, closes, wanted)
      + if wanted.has(last) { finish(ranking, closes) - finish(preferred, closes) } else { 0 }

  sum_differs_at(
    range_list(0, closes.size),
    last,
    project => share_if_wanted(ranking, closes, wanted, project),
    project => share_if_wanted(preferred, closes, wanted, project),
  )
}

pub proof fn eats_only_while_open(ranking: [Size], closes: [Nat], wanted: [Size]) {
  require ranks_only(ranking, closes.size)
  claim share_among(ranking, closes, wanted) <= min(finish(wanted, closes), finish(ranking, closes))

  if ranking.size > 0 {
    eats_only_while_open(ranking[..ranking.size - 1], closes, wanted)
    last_choice_adds(ranking, closes, wanted)
  }
}

pub proof fn eats_until_top_choices_close(ranking: [Size], closes: [Nat], top: Int) {
  require ranks_only(ranking, closes.size), 0 <= top <= ranking.size
  claim share_among(ranking, closes, ranking[..top]) >= finish(ranking[..top], closes)

  first_choices_add_up(ranking, closes, top, ranking.size)
}

proof fn first_choices_add_up(ranking: [Size], closes: [Nat], top: Int, count: Int) {
  require ranks_only(ranking, closes.size), 0 <= top <= ranking.size, 0 <= count <= ranking.size
  decreases count
  claim share_among(ranking[..count], closes, ranking[..top])
    >= finish(ranking[..min(count, top)], closes)

  if count > 0 {
    first_choices_add_up(ranking, closes, top, count - 1)
    last_choice_adds(ranking[..count], closes, ranking[..top])
  }
}
