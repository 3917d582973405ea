// What a reader knows of tables that sums join, as equations: each row, each column and each cell
// of a sum has parts that add up to its total. Zeros are always shown, so they're left out.
import graph
import ./counts { Cell, Count, Label, Table }
import ./sums { Place, Sum }

// Cells that the equations make equal, as a school's are in its district and its region. They can
// only be hidden together.
pub data Figure { count: Count, places: List<Place> }

// A figure's position in its System.
pub type FigureId = Size

// An equation says that its terms add up to 0, so a total has a negative weight.
pub data Term { figure_id: FigureId, weight: Int }

// `is_of_sum` is true for a cell of a sum, and false for a row or a column.
pub data Equation { terms: List<Term>, is_of_sum: Bool = false }

pub data System { figures: List<Figure>, equations: List<Equation> }

// Gives each cell a figure of its own, table by table and in reading order.
fn System.add_table(edit self, at: Size, source: Table) -> List<(Label, FigureId)> {
  (rows, columns) = (source.names.rows(), source.names.columns())
  var labeled = List<(Label, FigureId)>(), down = List.filled(columns.size, List<Term>())
  for row, row_name in rows {
    var across = List<Term>()
    for column, column_name in columns {
      cell = Cell { row, column }
      if source.at(cell) == 0 { continue }

      id = @figures.size
      @figures.push(Figure { count: source.at(cell), places: [Place { at, cell }] })
      labeled.push(((row_name, column_name), id))
      across.push(Term { figure_id: id, weight: if column == columns.size - 1 { -1 } else { 1 } })
      down[column].push(Term { figure_id: id, weight: if row == rows.size - 1 { -1 } else { 1 } })
    }

    @equations.push(Equation { terms: across })
  }

  @equations.append(down.map(terms => Equation { terms }))
  labeled
}

fn System.add_sum(edit self, sum: Sum, labeled: Map<Size, List<(Label, FigureId)>>) {
  var cells = Map<Label, List<Term>>()
  for at in sum.parts + [sum.whole] {
    weight = if at == sum.whole { -1 } else { 1 }
    for (label, id) in labeled[at] {
      cells.get_or_insert(label, []).push(Term { figure_id: id, weight })
    }
  }

  @equations.append(cells.map((_, terms) => Equation { terms, is_of_sum: true }))
}

// Makes one figure of a total and its only part, and drops the equations that then say nothing new.
fn System.merged(self) -> System {
  var equal = graph.UnionFind.new()
  for equation in @equations {
    if equation.terms is [one, other] { _ = equal.union(one.figure_id, other.figure_id) }
  }

  var figures = List<Figure>(), renumbered = List<FigureId>()
  for id, figure in @figures {
    first = equal.find(id)
    if first == id {
      renumbered.push(figures.size)
      figures.push(figure)
    } else {
      renumbered.push(renumbered[first])
      figures[renumbered[first]].places.extend(figure.places)
    }
  }

  var seen = Set<List<Term>>(), equations = List<Equation>()
  for equation in @equations {
    var weights = Map<FigureId, Int>()
    for term in equation.terms {
      weights.get_or_insert(renumbered[term.figure_id], 0) += term.weight
    }

    terms = weights
      .map((id, weight) => Term { figure_id: id, weight })
      .filter(term => term.weight != 0)
      .sorted_by(term => term.figure_id)
    if not terms.is_empty() and seen.add(terms) { equations.push(Equation { ..equation, terms }) }
  }

  System { figures, equations }
}

// The figures are in the order of their first cells, table by table and in reading order.
pub fn System.of(tables: [Table], given: [Sum]) -> System {
  var system = System { figures: [], equations: [] }, labeled = Map<Size, List<(Label, FigureId)>>()
  for at in sums.members(given).keys().sorted() { labeled[at] = system.add_table(at, tables[at]) }

  for sum in given { system.add_sum(sum, labeled) }

  system.merged()
}

// Just these figures, and the equations that have no others.
pub fn System.among(self, is_wanted: fn(Figure) -> Bool) -> System {
  var figures = List<Figure>(), renumbered = Map<FigureId, FigureId>()
  for id, figure in @figures {
    if not is_wanted(figure) { continue }
    renumbered[id] = figures.size
    figures.push(figure)
  }

  equations = @equations.filter_map(equation => {
    if not equation.terms.all(term => renumbered.has(term.figure_id)) { return none }
    terms = equation.terms.map(term => Term { ..term, figure_id: renumbered[term.figure_id] })
    Equation { ..equation, terms }
  })

  System { figures, equations }
}
