// The page. Each screen is a view with an address, in one of the files that's imported here.
import calls { CallError }
import site
import ./account_screen
import ./duplicates_screen
import ./house_screen
import ./layout { Layout }
import ./overview_screen
import ./people_screen
import ./quarters_screen
import ./refusal { Refusal }
import ./register_screen
import ./repairs_screen
import ./reset_screens
import ./sender
import ./signal
import ./unsent_screen
import ./visits_screen
import ./wall_screen

const config = site.Config { offline: site.Offline { files: ["skyline.svg"] } }

// This takes a screen's place if there's no such address, or if a query that the screen awaits is
// refused.
view ErrorPage(error: CallError) at else in Layout {
  // With no signal, the frame around it says that it needs a connection.
  if not (signal.is_lost and signal.is_outage(error)) { <Refusal error={error}/> }
}
