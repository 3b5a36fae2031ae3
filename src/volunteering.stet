// The rule for the word `any` in a class file. It isn't part of the library.
//
// A student who ends their choices with the word is a volunteer. Their ranking goes on with every
// project that they didn't name, from the one that the fewest students name. A choice after the
// word is a mistake. None of this applies in a class that has a project called Any.
import ./roster { Project, Roster, Student, has_no_repeat, ranks_only, spells_out }
import ./spelling

const word = "any"

// The choices that a student made before any use of the word, and what came after them.
pub data Choices { own: [Text], ending: Ending }

pub type Ending = no_word | word_last | word_not_last

// The choices come first, in their order. Every other project follows if they end with the word,
// and otherwise nothing does.
pub spec fn means(choices: [Text], ranking: [Size], projects: [Project]) -> Bool {
  own = choices[..own_count(choices, projects)]
  own.size <= ranking.size
    and spells_out(ranking[..own.size], own, projects)
    and if volunteers(choices, projects) {
      ranks_each_once(ranking, projects.size)
    } else {
      ranking.size == own.size
    }
}

pub spec fn own_count(choices: [Text], projects: [Project]) -> Int {
  claim 0 <= result <= choices.size

  if volunteers(choices, projects) { choices.size - 1 } else { choices.size }
}

pub spec fn volunteers(choices: [Text], projects: [Project]) -> Bool {
  choices.last() is some(last)
    and spelling.is_keyword(last, "any")
    and every project in projects { spelling.key(project.name) != "any" }
}

pub spec fn ranks_each_once(ranking: [Size], project_count: Size) -> Bool {
  (every project in 0..project_count { ranking.has(project) })
    and ranks_only(ranking, project_count)
    and has_no_repeat(ranking)
}

// A project called Any keeps its name, as such a class may have been published before the word had
// a meaning, and its draws mustn't change.
pub fn is_offered(projects: [Project]) -> Bool {
  claim result == every project in projects { spelling.key(project.name) != "any" }

  projects.all(project => spelling.key(project.name) != word)
}

// Splits a student's cells at the first use of the word, if the class offers it.
pub fn Choices.new(cells: [Text], is_offered: Bool) -> Choices {
  if is_offered and cells.find_where(cell => spelling.is_keyword(cell, word)) is some(at) {
    ending: Ending = if at == cells.size - 1 { :word_last } else { :word_not_last }
    return Choices { own: cells[..at], ending }
  }

  Choices { own: cells, ending: :no_word }
}

// Ends these students' rankings with all the projects that they left out.
pub fn complete_rankings(edit class: Roster, students: [Size]) {
  proved require every student in students { student < class.students.size }
  claim class.projects == old class.projects and class.minimums == old class.minimums
  claim class.students.size == old class.students.size and every at, student in class.students {
    follows(student, (old class.students)[at], students.has(at), class.projects.size)
  }

  // The order is settled first, so that only the students' own choices count toward it.
  order = projects_by_need(class)
  for done, student in students {
    invariant class.students.size == old class.students.size and every at, each in class.students {
      follows(each, (old class.students)[at], students[..done].has(at), class.projects.size)
    }

    class.extend_ranking(student, order)
  }
}

// A volunteer's own choices come first and every other project follows. Anyone else is unchanged.
pub spec fn follows(
  student: Student,
  entered: Student,
  is_volunteer: Bool,
  project_count: Size,
) -> Bool {
  if not is_volunteer { return student == entered }
  student.name == entered.name
    and entered.ranking.is_prefix_of(student.ranking)
    and ranks_each_once(student.ranking, project_count)
}

// Returns every project, from the one that the fewest students list. Ties go by name, since the
// order of the rows mustn't change the odds.
fn projects_by_need(class: Roster) -> List<Size> {
  claim ranks_each_once(result, class.projects.size)

  listings = class.listings()
  names = class.projects.map(project => spelling.sort_key(project.name))
  List<Size>
    .filled_by(class.projects.size, project => project)
    .sorted_by(project => (listings[project], names[project][..]))
}
