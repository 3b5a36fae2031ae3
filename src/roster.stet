// A class: its projects with their capacities and minimums, and its students with their rankings.
// Other modules refer to a project or a student by its position here.
import unicode
import ./spelling

pub type Capacity = Int where it >= 0

// The smallest team that a project may have. 1 is the same as no minimum.
pub type Minimum = Int where it >= 1

// Callers take a Project apart and match every Refusal, so a new field or case would break them.
// That's why minimums have a list and a failure of their own.
pub data Project { name: Text, capacity: Capacity }

// The ranking lists the projects that the student would accept, with the favorite first.
pub data Student { name: Text, ranking: List<Size> }

pub type Roster {
  pub readonly projects: List<Project> = [],
  pub readonly minimums: List<Minimum> = [],  // for each project
  pub readonly students: List<Student> = [],
  project_by_key: Map<Text, Size> = Map(),
  student_keys: Set<Text> = Set(),
}
  claim every student in @students { ranks_only(student.ranking, @projects.size) }
  claim every student in @students { has_no_repeat(student.ranking) }
  claim @minimums.size == @projects.size
  claim every at, minimum in @minimums { minimum == 1 or minimum <= @projects[at].capacity }
  // The two indexes hold the names that are in the lists, and no others.
  claim every key, at in @project_by_key {
    at < @projects.size and spelling.key(@projects[at].name) == key
  }
  claim every at, project in @projects { @project_by_key.get(spelling.key(project.name)) == at }
  claim every key in @student_keys {
    any student in @students { spelling.key(student.name) == key }
  }
  claim every student in @students { @student_keys.has(spelling.key(student.name)) }

pub spec fn ranks_only(ranking: [Size], project_count: Int) -> Bool {
  every project in ranking { project < project_count }
}

pub spec fn has_no_repeat(ranking: [Size]) -> Bool {
  every rank, project in ranking { not ranking[..rank].has(project) }
}

pub spec fn count_listing(students: [Student], project: Size) -> Int {
  students.count(student => student.ranking.has(project))
}

// The roster knows a name only by its key. A test checks that this is empty exactly if the name is
// blank, as spelling.stet defines that.
pub spec fn has_empty_key(name: Str) -> Bool { spelling.key(name).is_empty() }

pub spec fn is_same_name(one: Str, other: Str) -> Bool { spelling.key(one) == spelling.key(other) }

pub spec fn Roster.has_project(self, name: Str) -> Bool {
  any project in @projects { is_same_name(project.name, name) }
}

pub spec fn Roster.has_student(self, name: Str) -> Bool {
  any student in @students { is_same_name(student.name, name) }
}

// Each choice names a project, and no two name the same one.
pub spec fn Roster.can_rank(self, choices: [Text]) -> Bool {
  every rank, choice in choices {
    not has_empty_key(choice)
      and @has_project(choice)
      and every earlier in 0..rank { not is_same_name(choices[earlier], choice) }
  }
}

// The ranking has the projects that the choices name, in the same order.
pub spec fn spells_out(ranking: [Size], choices: [Text], projects: [Project]) -> Bool {
  ranking.size == choices.size and every rank, project in ranking {
    project < projects.size and is_same_name(projects[project].name, choices[rank])
  }
}

pub type Refusal =
  | blank_name
  | duplicate_project(Text)
  | duplicate_student(Text)
  | unknown_project(Text)
  | ranked_twice(Text)

pub Refusal is Shown {
  fn text(self) -> Text {
    match self {
      :blank_name => "a name can't be blank"
      :duplicate_project(name) => "there's already a project called \"{name}\""
      :duplicate_student(name) => "there's already a student called \"{name}\""
      :unknown_project(name) => "there's no project called \"{name}\""
      :ranked_twice(name) => "\"{name}\" is ranked twice"
    }
  }
}

pub data BadMinimum { capacity: Capacity }

pub BadMinimum is Shown {
  fn text(self) -> Text {
    "a minimum must be a whole number from 1 to the capacity of {@capacity}"
  }
}

pub fn Roster.new() -> Roster {
  claim result.projects.is_empty() and result.students.is_empty()

  Roster {}
}

pub fn Roster.add_project(edit self, name: Str, capacity: Capacity) fails Refusal {
  claim never panics
  claim terminates
  claim succeeds == (not has_empty_key(name) and not (old self).has_project(name))
  claim if succeeds {
    @projects == old @projects + [Project { name: unicode.trim(name), capacity }]
      and @minimums == old @minimums + [1]
      and @students == old @students
  }

  claim if fails { identical(self, old self) }

  key = key_for(name)
  if @project_by_key.has(key) { fail Refusal.duplicate_project(name) }
  @project_by_key[key] = @projects.size
  @projects.push(Project { name: unicode.trim(name), capacity })
  @minimums.push(1)
}

// Gives a minimum team to a project that was already added.
pub fn Roster.set_minimum(edit self, name: Str, minimum: Int) fails Refusal | BadMinimum {
  claim never panics
  claim terminates
  claim succeeds
    == (not has_empty_key(name) and any project in @projects {
      is_same_name(project.name, name) and 1 <= minimum <= project.capacity
    })

  claim @projects == old @projects and @students == old @students
  claim if succeeds {
    every at, project in @projects {
      @minimums[at] == if is_same_name(project.name, name) { minimum } else { (old @minimums)[at] }
    }
  }

  claim if fails { identical(self, old self) }

  project = @project_by_key.get(key_for(name)) else fail Refusal.unknown_project(name)
  capacity = @projects[project].capacity
  if not 1 <= minimum <= capacity { fail BadMinimum { capacity } }
  @minimums[project] = minimum
}

// `choices` names projects that were already added, with the favorite first. It may leave some out.
pub fn Roster.add_student(edit self, name: Str, choices: [Text]) fails Refusal {
  claim never panics
  claim terminates
  claim succeeds
    == (not has_empty_key(name)
      and not (old self).has_student(name)
      and (old self).can_rank(choices))
  claim if succeeds {
    @students.last() is some(added)
      and @students == old @students + [added]
      and added.name == unicode.trim(name)
      and spells_out(added.ranking, choices, @projects)
      and @projects == old @projects
      and @minimums == old @minimums
  }

  claim if fails { identical(self, old self) }

  key = key_for(name)
  if @student_keys.has(key) { fail Refusal.duplicate_student(name) }

  var ranking = List<Size>()
  for rank, choice in choices {
    invariant @can_rank(choices[..rank]) and spells_out(ranking, choices[..rank], @projects)
    invariant has_no_repeat(ranking)

    project = @project_by_key.get(key_for(choice)) else fail Refusal.unknown_project(choice)
    if ranking.has(project) { fail Refusal.ranked_twice(choice) }
    ranking.push(project)
  }

  @student_keys.add(key)
  @students.push(Student { name: unicode.trim(name), ranking })
}

// Returns how many students list each project, at any rank.
pub fn Roster.listings(self) -> List<Size> {
  claim never panics
  claim result.size == @projects.size
  claim every project, count in result { count == count_listing(@students, project) }

  var counts = List<Size>.filled(@projects.size, 0)
  for at, student in @students {
    invariant every project, count in counts { count == count_listing(@students[..at], project) }

    spec earlier = counts
    for rank, choice in student.ranking {
      invariant counts.size == earlier.size and every project, count in counts {
        count == earlier[project] + if student.ranking[..rank].has(project) { 1 } else { 0 }
      }

      counts[choice] += 1
    }
  }

  counts
}

// Ends a student's ranking with those of these projects that it doesn't have yet, in their order.
internal fn Roster.extend_ranking(edit self, student: Size, projects: [Size]) {
  proved require student < @students.size
  proved require ranks_only(projects, @projects.size), has_no_repeat(projects)
  claim @projects == old @projects and @minimums == old @minimums
  claim @students.size == old @students.size
    and every at, each in @students { at == student or each == (old @students)[at] }

  claim @students[student].name == (old @students)[student].name
  claim (old @students)[student].ranking.is_prefix_of(@students[student].ranking)
  claim every project in projects { @students[student].ranking.has(project) }

  @students[student].ranking = extended(@students[student].ranking, projects)
}

fn extended(ranking: [Size], more: [Size]) -> List<Size> {
  proved require has_no_repeat(ranking), has_no_repeat(more)
  claim ranking.is_prefix_of(result) and has_no_repeat(result)
  claim every project: Size {
    result.has(project) == (ranking.has(project) or more.has(project))
  }

  ranking + more.filter(project => not ranking.has(project))
}

fn key_for(name: Str) -> Text {
  key = spelling.key(name)
  if key.is_empty() { fail Refusal.blank_name }
  key
}
