// The islet that's being studied, which is kept in this browser.
import storage
import ./rules/sample { sample }

live saved = storage.slot("islet", sample)

pub live islet = @saved.value
