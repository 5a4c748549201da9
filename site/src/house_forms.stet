// The head mason's forms to add, change and remove a house.
import calls
import drafts
import editing { Draft }
import widgets/dialog
import ../../src/houses { HouseDetails, ShownHouse }
import ./layout { Field, FormButtons, FormDialog }
import ./plot_picker { PlotPicker }

pub view NewHouse(quarter_id: Text, others: List<ShownHouse>, on.close) {
  live next_number = houses.HouseNumber.of((others.last()?.details.number else 0) + 1)
  var draft = Draft<HouseDetails>.blank()
    .preset((edit new) => if @next_number is some(number) { new.number.set(number) })

  <FormDialog title="Add a house" on.close={on.close()}>
    <form
      edits={edit @draft}
      key={quarter_id}
      on.submit={
        _ = await Server.houses.add(quarter_id, form)
        on.close()
      }
    >
      <HouseFields house={edit @draft} others={others}/>
      <drafts.Autosave name="new house"/>
      <FormButtons submit="Add house" on.cancel={on.close()}/>
    </form>
  </FormDialog>
}

pub view HouseEditor(house: ShownHouse, others: List<ShownHouse>, on.close) {
  live decision = calls.deciding_on(house)
  var draft = Draft.of(house.details)

  action remove() {
    skip if running

    if await dialog.confirm("Remove {house.name}?", accept: "Remove", is_destructive: true) {
      await Server.houses.remove(@decision.seen)
    }
  }

  <FormDialog title="Change {house.name}" on.close={on.close()}>
    <form
      edits={edit @draft}
      key={house.id}
      on.submit={
        await Server.houses.update(house.id, form)
        on.close()
      }
    >
      <HouseFields house={edit @draft} others={others}/>
      <drafts.Autosave name="house {house.id}"/>
      <FormButtons submit="Save" on.cancel={on.close()}>
        <button type="button" class="ghost danger" on.click={remove()}>"Remove this house"</button>
      </FormButtons>
    </form>
  </FormDialog>
}

view HouseFields(edit house: Draft<HouseDetails>, others: List<ShownHouse>) {
  <div class="number-and-name">
    <Field label="Number" inputmode="numeric" value={edit @house.number} required/>
    <Field label="Household" value={edit @house.household} required autofocus/>
  </div>
  <Field
    label="How to find it"
    value={edit @house.landmark}
    placeholder="Blue door, behind the well"
  />
  <PlotPicker plot={edit @house.plot} others={others}/>
}
