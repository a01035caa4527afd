// What the person has chosen to compare, and all that follows from it.
import ./records
import ./rules/comparison { compare }

// Each survey against the first.
pub live rows =
  records.islet.surveys.map(survey => { compare(records.islet, records.islet.surveys[0], survey) })
