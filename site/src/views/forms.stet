// The parts that the dialogs share.
import browser
import widgets/dialog
import ../rules/check { Check }
import ../rules/cutoffs { cutoffs_of }
import ../rules/findings { findings_of }
import ../rules/project { Project }
import ../state/dialogs
import ../state/document
import ../state/news
import ../state/selection
import ./words

// What a dialog's change would lead to, or why it can't be made.
pub type Proposal = ready(Project) | refused(Text)

pub view Modal(title: Str, children: view(), is_wide: Bool = false) {
  <dialog.Dialog
    aria-label={title}
    on.close={dialogs.close()}
    class={if is_wide { "wide-dialog" } else { "form-dialog" }}
  >
    <h2>{title}</h2>
    children()
  </dialog.Dialog>
}

// Runs the check on a change before it's made.
pub view Outcome(proposal: Proposal) {
  <div class="outcome" role="status">
    match proposal {
      :refused(reason) => <p data-verdict="overshoots">{reason}</p>
      :ready(project) => {
        check = Check(project.limits, project.envelope())
        <small>"After this change"</small>
        <p data-verdict={check.verdict}>
          {words.verdict(check, findings_of(check, project.limits, project.slack))}
        </p>
        <small>{words.usage(project.limits, project.ceiling)}</small>
        if cutoffs_of(project.envelope()) is none {
          <p data-verdict="overshoots">{words.no_reading_left}</p>
        }
      }
    }
  </div>
}

// Makes the change and closes the dialog, unless it was refused.
pub fn accept(proposal: Proposal, message: Str) {
  proved require if proposal is :ready(next) { document.current.allows_edit(next, selection.layer) }

  :ready(project) = proposal else return
  news.report(document.commit(project), message)
  dialogs.close()
}

// So that typing replaces the suggestion.
pub fn select_all(field: HTMLInputElement) { field.select() }

pub view CancelButton(label: Str = "Cancel") {
  <button type="button" on.click={dialogs.close()}>{label}</button>
}
