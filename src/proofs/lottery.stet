// Carries what's known of a table's layers over to the assignments that are read from them.
part of lottery

spec fn tabulates(table: [List<Nat>], odds: Odds) -> Bool {
  shares_out(table, odds.roster.projects.size + 1, odds.total()) and every student, cells in table {
    cell_value(cells, odds.roster.projects.size) == odds.unplaced(student)
      and every project in 0..odds.roster.projects.size {
        cell_value(cells, project) == odds.owed(student, project)
      }
  }
}

spec fn is_read_from(assignment: Assignment, layer: Layer, no_place: Size) -> Bool {
  assignment.tickets == layer.weight
    and assignment.places.size == layer.columns.size
    and every student, column in layer.columns {
      if column == no_place {
        assignment.places[student] is none
      } else {
        assignment.places[student] == column
      }
    }
}

spec fn are_read_from(assignments: [Assignment], layers: [Layer], no_place: Size) -> Bool {
  assignments.size == layers.size
    and every at, layer in layers { is_read_from(assignments[at], layer, no_place) }
}

proof fn layers_deliver_odds(
  odds: Odds,
  table: [List<Nat>],
  layers: [Layer],
  assignments: [Assignment],
) {
  spec no_place = odds.roster.projects.size

  require table.size == odds.roster.students.size, tabulates(table, odds)
  require every layer in layers { layer.fits(table, no_place + 1, odds.total()) }
  require are_read_from(assignments, layers, no_place)

  claim every assignment in assignments { assignment.is_allowed(odds.roster) }
  claim every assignment in assignments { assignment.has_usual_sizes(odds) }
  claim ticket_count(assignments) == birkhoff.total_weight(layers)
  claim every student in 0..table.size {
    every project in 0..no_place {
      tickets_for(assignments, student, project) == birkhoff.weight_at(layers, student, project)
    }
  }

  if layers.size > 0 {
    last = layers.size - 1
    layers_deliver_odds(odds, table, layers[..last], assignments[..last])
    layer_is_allowed(odds, table, layers[last], assignments[last])
    layer_has_usual_sizes(odds, table, layers[last], assignments[last])
  }
}

proof fn layer_is_allowed(odds: Odds, table: [List<Nat>], layer: Layer, assignment: Assignment) {
  spec no_place = odds.roster.projects.size

  require table.size == odds.roster.students.size, tabulates(table, odds)
  require layer.fits(table, no_place + 1, odds.total()), is_read_from(assignment, layer, no_place)

  claim assignment.is_allowed(odds.roster)

  prove every at, project in odds.roster.projects {
    assignment.team_size(at) <= project.capacity
  } by {
    odds.fits_capacity(at)
    prove column_sum(table, at) == odds.owed_in_all(at)
    prove assignment.team_size(at) == headcount(layer.columns, at)
  }
}

proof fn layer_has_usual_sizes(
  odds: Odds,
  table: [List<Nat>],
  layer: Layer,
  assignment: Assignment,
) {
  spec no_place = odds.roster.projects.size

  require table.size == odds.roster.students.size, tabulates(table, odds)
  require layer.fits(table, no_place + 1, odds.total()), is_read_from(assignment, layer, no_place)

  claim assignment.has_usual_sizes(odds)

  prove column_sum(table, no_place) == odds.unplaced_in_all()
  prove assignment.team_size(none) == headcount(layer.columns, no_place)
  prove every project in 0..no_place {
    is_rounded(assignment.team_size(project), odds.owed_in_all(project), odds.total())
  } by {
    prove column_sum(table, project) == odds.owed_in_all(project)
    prove assignment.team_size(project) == headcount(layer.columns, project)
  }
}

proof fn roundings_differ_by_at_most_one(one: Int, other: Int, part: Int, whole: Int) {
  require whole > 0, is_rounded(one, part, whole), is_rounded(other, part, whole)
  claim one <= other + 1
}

// The tickets that give a student some project are apart from those that give them none.
proof fn places_add_up(assignments: [Assignment], student: Size, project_count: Size) {
  spec placed = range_list(0, project_count).sum(each => tickets_for(assignments, student, each))

  require every assignment in assignments { student < assignment.places.size }

  claim placed <= ticket_count(assignments)
  claim every assignment in assignments {
    if assignment.places[student] is none {
      placed + assignment.tickets.value() <= ticket_count(assignments)
    }
  }

  if assignments.last() is some(last) {
    earlier = assignments[..assignments.size - 1]
    places_add_up(earlier, student, project_count)
    if last.places[student] is some(project) and project < project_count {
      sum_differs_at(
        range_list(0, project_count),
        project,
        each => tickets_for(assignments, student, each),
        each => tickets_for(earlier, student, each),
      )
    } else {
      sum_same(
        range_list(0, project_count),
        each => tickets_for(assignments, student, each),
        each => tickets_for(earlier, student, each),
      )
    }
  }
}
