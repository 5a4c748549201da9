// Who is going to which house today, so that two surveyors don't knock on the same door.
import json { Json }
import time
import server/backend { Now, Tx, User }
import ./access
import ./account
import ./rows { Errand }
import ./state { State }

pub type ErrandStatus = rows.ErrandStatus

pub data ShownErrand is Json { house_id: Text, status: ErrandStatus, surveyor: Text, is_mine: Bool }

export query today(user: User, db: State, now: Now, quarter_id: Text) -> List<ShownErrand> {
  access.houses(db, quarter_id).filter_map(((house_id, _)) => {
    errand = try access.errand(db, house_id, now)
    surveyor = account.name_of(db, errand.surveyor_id)
    ShownErrand {
      house_id,
      status: errand.status,
      surveyor,
      is_mine: errand.surveyor_id == user.id,
    }
  })
}

export mutation announce(
  _user: User,
  edit db: State,
  edit tx: Tx,
  house_id: Text,
  status: ErrandStatus,
) {
  access.check_nobody_else_is_going(db, tx, house_id)
  db.errands.put(house_id, Errand { surveyor_id: tx.user_id, day: time.date(tx.now), status })
  db.touch(tx.user_id, access.house(db, house_id).quarter_id, house_id)
}

// If the errand is already gone, or is now someone else's, there's nothing to take back.
export mutation cancel(_user: User, edit db: State, edit tx: Tx, house_id: Text) {
  if not access.has_errand(db, tx, house_id) { return }
  db.errands.remove(house_id)
  db.touch(tx.user_id, access.house(db, house_id).quarter_id, house_id)
}
