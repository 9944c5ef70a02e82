// The form in which sales staff make a promise. It says how safe that would be as they type.
import icons { Icon }
import widgets/toasts
import ../../share/book { Book }
import ../../share/planner { Placement }
import ../../src/promises
import ./layout { Field, FormButtons, Modal }
import ./overdue { OverdueWarning }
import ./standing { outlook, tone }

pub view NewPromise(id: Text, book: Book) {
  var is_open = false

  <button class="primary" on.click={@is_open = true}><Icon name={icons.plus}/>"New promise"</button>
  if @is_open {
    <PromiseForm id={id} book={book} on.close={@is_open = false}/>
  }
}

fn verdict(placement: Placement) -> Text { "{placement.standing.label}. {outlook(placement)}." }

view PromiseForm(id: Text, book: Book, on.close) {
  var typed = ""

  <Modal title="New promise" on.close={on.close()}>
    <form
      on.submit={
        made = await Server.promises.make(id, form)
        kind: toasts.Kind = if made.placement.standing is :safe { :success } else { :warning }
        toasts.show("{made.name}: {verdict(made.placement)}", kind: kind, duration: 10s)
        on.close()
      }
    >
      <OverdueWarning book={book}/>
      <Field label="Sponsor" name="sponsor" required autocomplete="off"/>
      <Field
        label="Mentions promised"
        name="mentions"
        type="number"
        required
        on.input={@typed = value}
      />
      <Field label="Most per game" name="most_per_game" type="number" placeholder="No limit"/>
      <div role="status">
        if @typed.to_int() is some(count) and 1 <= count <= 999 {
          placement = book.try_promise(count)
          <p class="alert {tone(placement.standing)}">{verdict(placement)}</p>
        } else {
          <p class="alert">"It will be number {book.entries.size + 1} in line."</p>
        }
      </div>
      <div>
        <label>
          "Script"
          <textarea
            name="script"
            rows="3"
            placeholder="What the announcer reads. You can add it later."
          ></textarea>
        </label>
      </div>
      <FormButtons submit="Make promise" on.cancel={on.close()}/>
    </form>
  </Modal>
}
