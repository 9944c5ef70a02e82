// The forms in which sales staff reword a promise, change its limit or cut it.
import calls
import editing { Draft }
import icons { Icon }
import ../../share/best_of_seven
import ../../share/book { Book, Entry }
import ../../src/amendments
import ../../src/promises { Wording }
import ./layout { Field, FormButtons, Modal }
import ./limit_field { LimitField, limit_in }
import ./standing { Preview }

pub view Amendments(series_id: Text, book: Book, entry: Entry) {
  live is_over = best_of_seven.is_over(book.winners)
  var is_rewording = false
  var is_limiting = false
  var is_cutting = false

  <button on.click={@is_rewording = true}><Icon name={icons.pencil}/>"Edit wording"</button>
  if not @is_over {
    <button on.click={@is_limiting = true}><Icon name={icons.gauge}/>"Change limit"</button>
  }
  if entry.owed > 0 and not @is_over {
    <button on.click={@is_cutting = true}><Icon name={icons.scissors}/>"Cut or withdraw"</button>
  }
  if @is_rewording {
    <WordingForm
      series_id={series_id}
      entry={entry}
      is_over={@is_over}
      on.close={@is_rewording = false}
    />
  }
  if @is_limiting {
    <LimitForm series_id={series_id} book={book} entry={entry} on.close={@is_limiting = false}/>
  }
  if @is_cutting {
    <CutForm series_id={series_id} entry={entry} on.close={@is_cutting = false}/>
  }
}

view WordingForm(series_id: Text, entry: Entry, is_over: Bool, on.close) {
  var draft = Draft.of(Wording { sponsor: entry.sponsor, script: entry.script })

  // Once shown, the field stays, so that a name that's refused can be put back to save the script.
  var has_sponsor_field = not is_over

  task offer_sponsor {
    run while not is_over

    @has_sponsor_field = true
  }

  <Modal title="Edit the wording" on.close={on.close()}>
    <form
      edits={edit @draft}
      key={entry.id}
      on.submit={
        await Server.amendments.reword(series_id, entry.id, form)
        on.close()
      }
    >
      if @has_sponsor_field {
        <Field label="Sponsor's name" value={edit @draft.sponsor} required/>
      } else {
        <p class="muted">"The series is over, so only the script can change."</p>
      }
      <div><label>"Script" <textarea rows="4" value={edit @draft.script}></textarea></label></div>
      <FormButtons submit="Save" on.cancel={on.close()}/>
    </form>
  </Modal>
}

view LimitForm(series_id: Text, book: Book, entry: Entry, on.close) {
  live decision = calls.deciding_on(entry.shown_limit())
  live saved: Text = if entry.most_per_game is some(most) { "{most}" } else { "" }
  var typed = @saved
  var last_saved = @saved

  // Someone else's change comes into the field, unless that has another figure typed in it.
  task follow_saved {
    restart on @saved

    if @typed == @last_saved { @typed = @saved }
    @last_saved = @saved
  }

  <Modal title="Change the limit for {entry.name}" on.close={on.close()}>
    <form
      on.submit={
        await Server.amendments.set_limit(series_id, entry.id, @decision.seen, form)
        on.close()
      }
    >
      <p>
        if entry.most_per_game is some(most) {
          "It has at most {most} a game. Leave this blank for no limit."
        } else {
          "It has no limit of its own."
        }
      </p>
      <LimitField typed={edit @typed}/>
      <div role="status">
        if limit_in(@typed) is :valid(limit) {
          <Preview placement={book.try_limit(entry.place - 1, limit)}/>
        }
      </div>
      <FormButtons submit="Save" on.cancel={on.close()}/>
    </form>
  </Modal>
}

view CutForm(series_id: Text, entry: Entry, on.close) {
  live decision = calls.deciding_on(entry.balance())

  <Modal title="Cut the promise to {entry.name}" on.close={on.close()}>
    <form
      on.submit={
        await Server.amendments.cut(series_id, entry.id, @decision.seen, form)
        on.close()
      }
    >
      <p>
        "It stands at {entry.promised}, with {entry.aired} aired. Enter {entry.aired} to withdraw all that's still owed."
      </p>
      <Field label="New total" name="total" type="number" required/>
      <p class="alert warning">
        "This can't be undone. The slots go to the promises that are next in line."
      </p>
      <FormButtons submit="Cut promise" on.cancel={on.close()}/>
    </form>
  </Modal>
}
