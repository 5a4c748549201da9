// The head mason's ways to list a wall.
import calls
import ../../share/plots { Compass }
import ../../src/houses { ShownHouse }
import ../../src/walls
import ./layout { FormButtons, FormDialog }

pub view NewWall(all_houses: List<ShownHouse>, on.close) {
  // `other_side` is a point of the compass, or else a house's id.
  fn add(house_id: Text, other_side: Text) {
    _ = await Server.walls.add(
      house_id,
      if Compass.from_name(other_side) is some(compass) {
        :lane(compass)
      } else {
        :house(other_side)
      },
    )
  }

  <FormDialog title="Add a wall" on.close={on.close()}>
    <form
      on.submit={
        await add(form)
        on.close()
      }
    >
      <label>
        "House on one side"
        <select name="house_id" required>
          <option value="">"Choose…"</option>
          for house in all_houses { <option value={house.id}>{house.name}</option> }
        </select>
      </label>
      <label>
        "On the other side"
        <select name="other_side" required>
          <option value="">"Choose…"</option>
          <optgroup label="Open ground">
            for compass in Compass.all {
              <option value={compass.name}>"The lane to the {compass.name}"</option>
            }
          </optgroup>
          <optgroup label="A neighbor">
            for house in all_houses { <option value={house.id}>{house.name}</option> }
          </optgroup>
        </select>
      </label>
      <FormButtons submit="Add wall" on.cancel={on.close()}/>
    </form>
  </FormDialog>
}

pub view UnlistedWalls(quarter_id: Text) {
  live found = Server.walls.unlisted(quarter_id)
  live pairs = @found else []
  live decision = calls.deciding_on(@pairs)

  if not @pairs.is_empty() {
    <div class="alert warning notice">
      <div>
        <strong>"These houses touch on the plan, but have no wall listed"</strong>
        <p>{@pairs.map(pair => pair.name).join(", ")}</p>
      </div>
      <button on.click={await Server.walls.add_unlisted(quarter_id, @decision.seen)}>
        "List {@pairs.size.with_noun("wall", "walls")}"
      </button>
    </div>
  }
}
