// Replaces the values in an environment with numbers, so that the rest of the program can compare
// them, but has none to print.

// Two variables have the same `number` if they have the same name and value.
pub data Variable { name: List<u8>, number: Size }

pub type Numbering { numbers: Map<List<u8>, Size> }

pub fn Numbering.new() -> Numbering { Numbering { numbers: Map() } }

// Returns none if the process has written over its environment, as it may to change its title. What
// looks like a name could then be the end of a value.
pub fn Numbering.parse(edit self, environ: [u8]) -> List<Variable>? {
  var variables = List<Variable>()
  if environ.is_empty() { return variables }

  for entry in (try environ.strip_suffix([0])).split(0) { variables.push(try @variable(entry)) }
  variables
}

fn Numbering.variable(edit self, entry: [u8]) -> Variable? {
  // Nothing from the first = on is kept as text.
  claim if result is some(variable) {
    entry.starts_with(variable.name) and not variable.name.has('=')
  }

  (name, some(_)) = entry.cut('=') else return none
  Variable { name: copy name, number: @numbers.get_or_insert(entry, @numbers.size) }
}
