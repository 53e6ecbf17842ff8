// What a rules file declares. The parser has resolved every name, and checked every kind.
import ./meaning { obligations_of }

pub type KindId = Size      // A position in Rules.kinds.
pub type RelationId = Size  // A position in Rules.relations.

// A position among the variables in scope, counted from the outermost.
pub type Slot = Size

// The kind that every registry has.
pub const person: KindId = 0

// A column, a parameter or a quantified variable.
pub data Variable { name: Text, kind: KindId }

pub data Relation { name: Text, columns: List<Variable> }

pub type Formula =
  | fact(relation: RelationId, arguments: List<Slot>)
  | chain(relation: RelationId, from: Slot, to: Slot)  // Linked by one or more rows.
  | before(Formula)  // Reads the state from before the operation. Only a promise has these.
  | same(Slot, Slot)
  | negation(Formula)
  | all_of(List<Formula>)
  | any_of(List<Formula>)
  | equivalent(Formula, Formula)
  | quantified(Quantifier, Formula)

// Says how many choices of the variables have to satisfy a formula. Every quantifier is such a
// count: `some` is at least one, and `all` is at most none that satisfy the opposite.
pub data Quantifier { variables: List<Variable>, at_least: Size = 0, at_most: Size? = none }

// A condition or a promise. `text` is the formula as its author wrote it.
pub data Statement { name: Text, text: Text, formula: Formula }

pub type Effect = add | remove

// Adds or removes one row for each choice of `variables` that satisfies `filter`. The operation's
// parameters take the first slots, and the variables follow.
pub data Change {
  effect: Effect,
  relation: RelationId,
  arguments: List<Slot>,
  variables: List<Variable>,
  filter: Formula,
}

pub data Operation {
  name: Text,
  parameters: List<Variable>,
  prerequisites: List<Formula> = [],
  changes: List<Change> = [],
  promises: List<Statement> = [],  // In these, the parameters take the first slots.
}

pub data Rules {
  kinds: List<Text> = ["Person"],
  relations: List<Relation> = [],
  conditions: List<Statement> = [],
  promises: List<Statement> = [],  // These bind every operation, and see no parameters.
  operations: List<Operation> = [],
}

pub type Sort = condition | shared_promise | own_promise

// Something that an operation has to keep.
pub data Obligation { sort: Sort, statement: Statement }

// Returns them in the order that they're reported.
pub fn Rules.obligations(self, operation: Operation) -> List<Obligation> {
  claim result == obligations_of(self, operation)

  @conditions.map(statement => Obligation { sort: :condition, statement })
    + @promises.map(statement => Obligation { sort: :shared_promise, statement })
    + operation.promises.map(statement => Obligation { sort: :own_promise, statement })
}
