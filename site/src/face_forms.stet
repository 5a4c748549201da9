// The forms that open from a face's card. They're drawn apart from its reports, so that one stays
// open if its report is sent, moved or withdrawn meanwhile.
import ../../src/rows { FaceId }
import ./move_form { MoveForm, Moving }
import ./report_form { NewReport }
import ./unsent { Whereabouts }
import ./unsent_form { OpenForm, UnsentForm }

pub type FaceForm = new | unsent(OpenForm) | move(Moving)

pub view FaceForms(author_id: Text, face: FaceId, place: Whereabouts, edit open: FaceForm?) {
  opened = @open else return

  match opened {
    :new => <NewReport author_id={author_id} face={face} place={place} on.close={@open = none}/>
    :unsent(chosen) => <UnsentForm chosen={chosen} on.close={@open = none}/>
    :move(moving) => <MoveForm moving={moving} on.close={@open = none}/>
  }
}
