// What the screens share.
import drafts
import widgets/dialog
import widgets/toasts
import ./outbox
import ./sign_in { SignInAgain }

// Goes around every screen.
pub view Layout(children: view()) {
  <title>"Both Sides of the Wall"</title>
  if Server.session_ended { <SignInAgain/> }

  // An invisible screen keeps its typing and its scroll position.
  <div class.signed-out={Server.session_ended}>
    if not outbox.all.is_empty() {
      <a class="unsent-note screen-only" href="/unsent">{outbox.all.summary()}</a>
    } else if drafts.on_other_screens().any(it => it.path == "/unsent") {
      // Nothing else leads there once the report has gone.
      <a class="draft-note screen-only" href="/unsent">"A change to a report wasn't saved"</a>
    }
    children()
    <dialog.ConfirmDialog/>
    <toasts.ToastList/>
  </div>

  // The last title wins, and the screen's may be private.
  if Server.session_ended { <title>"Sign in again"</title> }
}

// Goes around the screens that a visitor can open.
pub view VisitorLayout(children: view()) in Layout { <main class="flow narrow">children()</main> }

// An input and its label. If what's typed is refused, Stet puts the reason after the label, inside
// the div.
pub view Field(label: Str, ...input) {<div><label>{label} <input .../></label></div>}

pub view FormDialog(title: Str, on.close, children: view()) {
  <dialog.Dialog class="form-dialog" aria-label={title} on.close={on.close()}>
    <h2>{title}</h2>
    children()
  </dialog.Dialog>
}

// Cancel throws the form's draft away, unless it's told to keep that.
pub view FormButtons(submit: Str, keeps_draft: Bool = false, on.cancel, children: view()) {
  <footer>
    children()
    <button
      type="button"
      on.click={
        if not keeps_draft { form.reset() }
        on.cancel()
      }
    >
      "Cancel"
    </button>
    <button class="primary">{submit}</button>
  </footer>
}
