// What takes a screen's place when its data is refused.
import calls { CallError }
import ./sign_in { SignInForm }
import ./signal

pub view Refusal(error: CallError) {
  <div class="error-page stack">
    // If a session has just ended, the layout is already offering a sign-in.
    if error.kind is :signed_out and not Server.session_ended {
      <SignInForm/>
    } else {
      <h1>{error.message}</h1>
      <a href="/">"Go to the quarters"</a>
    }
  </div>
}

// A screen that opens without a signal can't await its query, so it asks this about a failure. It
// stays through an outage, and under the layout's sign-in.
pub fn of(failure: CallError?) -> CallError? {
  error = try failure
  is_passing = signal.is_outage(error) or (error.kind is :signed_out and Server.session_ended)
  if is_passing { none } else { error }
}
