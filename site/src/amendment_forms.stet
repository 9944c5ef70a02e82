// The forms in which sales staff reword a promise or cut it.
import calls
import editing { Draft }
import icons { Icon }
import ../../share/book { Entry }
import ../../src/amendments
import ../../src/promises { Wording }
import ./layout { Field, FormButtons, Modal }

pub view Amendments(series_id: Text, entry: Entry, is_over: Bool) {
  var is_rewording = false
  var is_cutting = false

  <button on.click={@is_rewording = true}><Icon name={icons.pencil}/>"Edit wording"</button>
  if entry.owed > 0 and not is_over {
    <button on.click={@is_cutting = true}><Icon name={icons.scissors}/>"Cut or withdraw"</button>
  }
  if @is_rewording {
    <WordingForm
      series_id={series_id}
      entry={entry}
      is_over={is_over}
      on.close={@is_rewording = false}
    />
  }
  if @is_cutting {
    <CutForm series_id={series_id} entry={entry} on.close={@is_cutting = false}/>
  }
}

view WordingForm(series_id: Text, entry: Entry, is_over: Bool, on.close) {
  var draft = Draft.of(Wording { sponsor: entry.sponsor, script: entry.script })

  // Once shown, the field stays, so that a name that's refused can be put back to save the script.
  var has_sponsor_field = not is_over

  task offer_sponsor {
    run while not is_over

    @has_sponsor_field = true
  }

  <Modal title="Edit the wording" on.close={on.close()}>
    <form
      edits={edit @draft}
      key={entry.id}
      on.submit={
        await Server.amendments.reword(series_id, entry.id, form)
        on.close()
      }
    >
      if @has_sponsor_field {
        <Field label="Sponsor's name" value={edit @draft.sponsor} required/>
      } else {
        <p class="muted">"The series is over, so only the script can change."</p>
      }
      <div><label>"Script" <textarea rows="4" value={edit @draft.script}></textarea></label></div>
      <FormButtons submit="Save" on.cancel={on.close()}/>
    </form>
  </Modal>
}

view CutForm(series_id: Text, entry: Entry, on.close) {
  live decision = calls.deciding_on(entry.balance())

  <Modal title="Cut the promise to {entry.name}" on.close={on.close()}>
    <form
      on.submit={
        await Server.amendments.cut(series_id, entry.id, @decision.seen, form)
        on.close()
      }
    >
      <p>
        "It stands at {entry.promised}, with {entry.aired} aired. Enter {entry.aired} to withdraw all that's still owed."
      </p>
      <Field label="New total" name="total" type="number" required/>
      <p class="alert warning">
        "This can't be undone. The slots go to the promises that are next in line."
      </p>
      <FormButtons submit="Cut promise" on.cancel={on.close()}/>
    </form>
  </Modal>
}
