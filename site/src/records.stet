// The islet that's being studied.
import ./rules/sample { sample }

pub live islet = sample
