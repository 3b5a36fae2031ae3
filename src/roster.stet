// A class: its projects with their capacities, and its students with their rankings. Other modules
// refer to a project or a student by its position here.
import unicode

pub type Capacity = Int where it >= 0
pub data Project { name: Text, capacity: Capacity }

// The ranking lists the projects that the student would accept, with the favorite first.
pub data Student { name: Text, ranking: List<Size> }

pub type Roster {
  pub readonly projects: List<Project> = [],
  pub readonly students: List<Student> = [],
  project_by_key: Map<Text, Size> = Map(),
  student_keys: Set<Text> = Set(),
}
  claim every student in @students { ranks_only(student.ranking, @projects.size) }
  claim every _, project in @project_by_key { project < @projects.size }

pub spec fn ranks_only(ranking: [Size], project_count: Int) -> Bool {
  every project in ranking { project < project_count }
}

pub type Refusal =
  | blank_name
  | duplicate_project(Text)
  | duplicate_student(Text)
  | unknown_project(Text)
  | ranked_twice(Text)

pub Refusal is Shown {
  fn text(self) -> Text {
    match self {
      :blank_name => "a name can't be blank"
      :duplicate_project(name) => "there's already a project called \"{name}\""
      :duplicate_student(name) => "there's already a student called \"{name}\""
      :unknown_project(name) => "there's no project called \"{name}\""
      :ranked_twice(name) => "\"{name}\" is ranked twice"
    }
  }
}

pub fn Roster.new() -> Roster { Roster {} }

pub fn Roster.add_project(edit self, name: Str, capacity: Capacity) fails Refusal {
  claim if fails { identical(self, old self) }

  key = key_for(name)
  if @project_by_key.has(key) { fail Refusal.duplicate_project(name) }
  @project_by_key[key] = @projects.size
  @projects.push(Project { name: unicode.trim(name), capacity })
}

// `choices` names projects that were already added, with the favorite first. It may leave some out.
pub fn Roster.add_student(edit self, name: Str, choices: [Text]) fails Refusal {
  claim if fails { identical(self, old self) }

  key = key_for(name)
  if @student_keys.has(key) { fail Refusal.duplicate_student(name) }

  var ranking = List<Size>()
  for choice in choices {
    project = @project_by_key.get(key_for(choice)) else fail Refusal.unknown_project(choice)
    if ranking.has(project) { fail Refusal.ranked_twice(choice) }
    ranking.push(project)
  }

  @student_keys.add(key)
  @students.push(Student { name: unicode.trim(name), ranking })
}

// People type these names, so case and surrounding spaces don't tell two of them apart.
fn key_for(name: Str) -> Text {
  key = unicode.name_key(name)
  if key.is_empty() { fail Refusal.blank_name }
  key
}
