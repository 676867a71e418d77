// What the check makes of the project as it's shown, which follows a drag too.
import ../rules/check { Check }
import ../rules/cutoffs { cutoffs_of }
import ../rules/edges { overruns_of }
import ../rules/findings { findings_of }
import ./document

pub live envelope = document.current.envelope()
pub live check = Check(document.current.limits, @envelope)
pub live findings = findings_of(@check, document.current.limits, document.current.slack)
pub live cutoffs = cutoffs_of(@envelope)

// The note by the verdict lists these.
pub live overruns = if @check.verdict == :passes and @cutoffs is some(cutoffs) {
  overruns_of(document.current.limits, cutoffs)
} else {
  []
}
