// A slow, plain model of the probabilistic serial method, for the tests of the odds and of closing.
import ./roster { Roster }

// The model's own fractions, which share nothing with the code's.
pub data Ratio { top: Int, bottom: Int }

pub fn ratio(top: Int, bottom: Int) -> Ratio {
  common = top.gcd(bottom)
  Ratio { top: top / common, bottom: bottom / common }
}

pub fn Ratio.plus(self, other: Ratio) -> Ratio {
  ratio(@top * other.bottom + other.top * @bottom, @bottom * other.bottom)
}

pub fn Ratio.less(self, other: Ratio) -> Ratio { @plus(ratio(-other.top, other.bottom)) }

// The method as the spec words it, with a running total for each student and project.
pub fn chances(roster: Roster) -> List<List<Ratio>> {
  var shares = List.filled(roster.students.size, List.filled(roster.projects.size, ratio(0, 1)))
  var left = roster.projects.map(project => ratio(project.capacity, 1)), time_left = ratio(1, 1)
  while time_left.top > 0 {
    favorites = roster.students.map(each => each.ranking.filter(p => left[p].top > 0).first())
    var step = time_left
    for project, amount in left {
      crowd = favorites.count(favorite => favorite == project)
      if crowd == 0 { continue }
      lasts = ratio(amount.top, amount.bottom * crowd)
      if lasts.less(step).top < 0 { step = lasts }
    }

    for student, favorite in favorites {
      project = favorite else continue
      shares[student][project] = shares[student][project].plus(step)
      left[project] = left[project].less(step)
    }

    time_left = time_left.less(step)
  }

  shares
}
