// What the screens say when the server is out of reach.
import calls { CallError }
import icons { Icon }
import locale
import router
import ./phone_copy
import ./refusal { Refusal }
import ./signal

// For a screen that can be drawn from the phone's copy. It's empty while there's a signal.
pub view NoSignal(quarter_id: Str) {
  if not signal.is_lost { return }
  <p class="no-signal alert warning">
    <span>
      <b>"No signal"</b>
      if phone_copy.all.get(quarter_id)?.fetched_at is some(moment) {
        ". This is the quarter as it was fetched on {locale.date_time(moment)}."
      }
    </span>
  </p>
}

// For such a screen, while it has neither the server's answer nor a copy.
pub view NothingYet(refused: CallError?) {
  if refused is some(error) {
    <Refusal error={error}/>
  } else if signal.is_lost and not phone_copy.is_loading {
    <NeedsConnection/>
  } else {
    <p class="muted" aria-busy="true">"Loading…"</p>
  }
}

// For any other.
pub view NeedsConnection() {
  <div class="alert warning stack">
    <p><b>"No signal"</b>". This screen needs a connection."</p>
    <VisitsLinks/>
  </div>
}

// Leads to this quarter's Visits, or else to those of each that the phone has.
pub view VisitsLinks() {
  live all = phone_copy.all.map((_, it) => it.contents.quarter)
  live own = @all.filter(it => it.id == router.segments().get(1))
  live offered = if @own.is_empty() { @all } else { @own }

  <div class="row">
    for quarter in @offered {
      <a class="button" href="/quarters/{quarter.id}/visits">
        <Icon name={icons.footprints}/>"Visits in {quarter.details.name}"
      </a>
    }
  </div>
}
