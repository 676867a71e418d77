// The project, which is saved in the browser, and all that's worked out from it.
import storage
import ../rules/check { Check }
import ../rules/findings { findings_of }
import ../rules/project { sample }

live saved = storage.slot("project", sample())

pub live current = @saved.value
pub live check = Check(@current.limits, @current.ceiling)
pub live findings = findings_of(@check, @current.limits, @current.slack)
