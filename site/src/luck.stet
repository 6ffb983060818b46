// A flush can look spare only because of a script's values, since those are all that the sweep
// judges. It can miss a tear that leaves a value whole, or one value standing in for its equal.
import ./cell { Setting }
import ./device { torn_value }
import ./script { Script }

pub type Luck = untearable_value(Setting) | repeated_value(Setting)

// The first reason that fits the first such setting, of those that an update changes.
pub fn luck_in(script: Script) -> Luck? {
  changes = script.updates.flat_map(update => update.changes)
  for setting in 0..script.names.size {
    given = changes.filter(change => change.setting == setting).map(change => change.value)
    if given.is_empty() { continue }
    values = [script.states[0][setting]] + given
    if values.any(value => torn_value(value) == value) { return :untearable_value(setting) }
    if Set.of(values).size < values.size { return :repeated_value(setting) }
  }

  none
}
