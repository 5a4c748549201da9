// A quarter's name and replastering day, and the head mason's forms for them.
import calls
import editing { Draft }
import icons { Icon }
import locale
import router
import widgets/dialog
import widgets/menus
import ../../src/quarters { ShownQuarter }
import ./layout { Field, FormButtons, FormDialog }

pub view Countdown(quarter: ShownQuarter) {
  day = locale.date(quarter.details.replastering, style: :long)

  if quarter.days_left > 0 {
    "Replastering in {quarter.days_left.with_noun("day", "days")}, on {day}"
  } else if quarter.days_left == 0 {
    "Replastering is today"
  } else {
    "Replastering was on {day}"
  }
}

pub view NewQuarter(on.close) {
  <FormDialog title="Add a quarter" on.close={on.close()}>
    <form
      on.submit={
        id = await Server.quarters.add(form)
        router.push("/quarters/{id}")
      }
    >
      <Field label="Name" name="name" required autofocus/>
      <Field label="Replastering day" name="replastering" type="date" required/>
      <FormButtons submit="Add quarter" on.cancel={on.close()}/>
    </form>
  </FormDialog>
}

pub view QuarterMenu(quarter: ShownQuarter) {
  live decision = calls.deciding_on(quarter.details)
  var is_editing = false

  action set_archived(is_archived: Bool) {
    skip if running

    await Server.quarters.set_archived(quarter.id, is_archived)
    router.push("/")
  }

  action remove() {
    skip if running

    if await dialog.confirm(
      "Remove {quarter.details.name}?",
      accept: "Remove",
      is_destructive: true,
    ) {
      await Server.quarters.remove(quarter.id, @decision.seen)
      router.push("/")
    }
  }

  <menus.Menu>
    view label() { <Icon name={icons.settings}/>"Manage" }
    <menus.MenuItem on.click={@is_editing = true}>"Change the name or day"</menus.MenuItem>
    <menus.MenuItem on.click={set_archived(not quarter.is_archived)}>
      if quarter.is_archived { "Take out of the archive" } else { "Archive this quarter" }
    </menus.MenuItem>
    <menus.MenuItem on.click={remove()}>"Remove this quarter"</menus.MenuItem>
  </menus.Menu>
  if @is_editing {
    <QuarterEditor quarter={quarter} on.close={@is_editing = false}/>
  }
}

view QuarterEditor(quarter: ShownQuarter, on.close) {
  var draft = Draft.of(quarter.details)

  <FormDialog title="Change the quarter" on.close={on.close()}>
    <form
      edits={edit @draft}
      key={quarter.id}
      on.submit={
        await Server.quarters.update(quarter.id, form)
        on.close()
      }
    >
      <Field label="Name" value={edit @draft.name} required/>
      <Field label="Replastering day" type="date" value={edit @draft.replastering} required/>
      <FormButtons submit="Save" on.cancel={on.close()}/>
    </form>
  </FormDialog>
}

// This is offered once the replastering day has come.
pub view NextSurvey(quarter: ShownQuarter) {
  live decision = calls.deciding_on(quarter.details)
  live year = quarter.details.replastering.year
  var year_to_close: Int? = none  // The form goes once that year is no longer the open one.

  <div class="alert notice">
    <p>"When the work of {@year} is all recorded, the next survey can begin."</p>
    <button on.click={@year_to_close = @year}>"Open the next survey"</button>
  </div>
  if @year_to_close == @year {
    <FormDialog title="Begin a new year" on.close={@year_to_close = none}>
      <form on.submit={await Server.quarters.open_next_survey(quarter.id, @decision.seen, form)}>
        <p>
          "The houses and walls carry over, and every face has to be inspected again. The findings of {@year} move to each wall's history, and only the walls that are waiting for repair stay on the repair list. This can't be undone."
        </p>
        <p class="alert warning">
          "Reports of {@year} that are still on surveyors' phones will be refused. Ask everyone to send theirs first."
        </p>
        <Field label="Next replastering day" name="replastering" type="date" required/>
        <FormButtons submit="Close {@year} and begin" on.cancel={@year_to_close = none}/>
      </form>
    </FormDialog>
  }
}
