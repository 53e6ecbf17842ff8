// What a variable stands for in a circuit: a known individual, or one that the solver chooses.
import ./circuit { Circuit, Wire, all_high, constant, low }
import ./clauses { Setting, opposite }
import ./meaning { value_at }
import ./rules { Slot }
import ./world { Individual, Row }

pub type Term =
  | known(Individual)
  | open(steps: List<Wire>)  // Its number is how many of these are high before the first low one.

pub spec fn Term.value(self, setting: Setting) -> Individual {
  match self {
    :known(individual) => individual
    :open(steps) => steps.find_where(step => not setting.is_true(step)) else steps.size
  }
}

pub spec fn values_of(terms: [Term], setting: Setting) -> [Individual] {
  opaque

  claim result.size == terms.size
  claim every at in 0..terms.size { result[at] == terms[at].value(setting) }

  terms.map(term => term.value(setting))
}

// Returns the terms, followed by one for each of the individuals.
pub fn with_known(terms: [Term], individuals: [Individual]) -> List<Term> {
  claim every setting: Setting {
    values_of(result, setting) == values_of(terms, setting) + individuals
  }

  List.filled_by(terms.size + individuals.size, at => {
    if at < terms.size { terms[at] } else { Term.known(individuals[at - terms.size]) }
  })
}

// Returns the individuals that these inputs choose.
pub fn values_with(terms: [Term], high_inputs: Set<Wire>) -> List<Individual> {
  terms.map(term => match term {
    :known(individual) => individual
    :open(steps) => steps.find_where(step => not high_inputs.has(step)) else steps.size
  })
}

// Returns a wire that's high if the term's number is at least this one.
pub fn Term.reaches(self, edit circuit: Circuit, number: Size) -> Wire {
  claim circuit.extends(old circuit)
  claim every setting: Setting {
    if circuit.agrees(setting) { setting.is_true(result) == (@value(setting) >= number) }
  }

  match self {
    :known(individual) => constant(individual >= number)
    :open(steps) => if number > steps.size { low } else { circuit.all_of(steps[..number]) }
  }
}

pub spec fn row_at(slots: [Slot], terms: [Term], setting: Setting) -> [Individual] {
  slots.map(slot => value_at(values_of(terms, setting), slot))
}

// Returns every row that the terms in these slots could make.
pub fn possible_rows(slots: [Slot], terms: [Term]) -> List<Row> {
  claim every setting: Setting { result.has(row_at(slots, terms, setting)) }

  var rows: List<Row> = [[]]
  for slot in slots { rows = with_next_column(rows, terms[slot]) }

  rows
}

// Returns each row, followed in turn by each individual that the term could be.
fn with_next_column(take rows: List<Row>, term: Term) -> List<Row> {
  claim every setting: Setting {
    every row in old rows { result.has(row + [term.value(setting)]) }
  }

  match term {
    :known(individual) => {
      for edit row in rows { row.push(individual) }
      rows
    }
    :open(steps) => rows.flat_map(row => with_each(row, steps.size))
  }
}

fn with_each(row: [Individual], last: Individual) -> List<Row> {
  claim every individual: Individual {
    if individual <= last { result.has(row + [individual]) }
  }

  List.filled_by(last + 1, individual => row + [Individual(individual)])
}

// Returns a wire that's high if the terms in these slots make this row.
pub fn is_row(edit circuit: Circuit, slots: [Slot], terms: [Term], row: [Individual]) -> Wire {
  require row.size == slots.size
  claim circuit.extends(old circuit)
  claim every setting: Setting {
    if circuit.agrees(setting) {
      setting.is_true(result) == (row == row_at(slots, terms, setting))
    }
  }

  var wires = List<Wire>()
  for at, slot in slots {
    invariant every setting: Setting {
      if circuit.agrees(setting) {
        all_high(wires, setting) == every i in 0..at { row[i] == row_at(slots, terms, setting)[i] }
      }
    }

    reaches = terms[slot].reaches(edit circuit, row[at])
    passes = terms[slot].reaches(edit circuit, row[at] + 1)
    wires.push(circuit.all_of([reaches, opposite(passes)]))
  }

  circuit.all_of(wires)
}
