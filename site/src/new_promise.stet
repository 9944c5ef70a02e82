// The form in which sales staff make a promise. It says how safe that would be as they type.
import icons { Icon }
import widgets/toasts
import ../../share/book { Book }
import ../../src/promises
import ./layout { Field, FormButtons, Modal }
import ./limit_field { LimitField, limit_in }
import ./overdue { OverdueWarning }
import ./standing { Preview, verdict }

pub view NewPromise(id: Text, book: Book) {
  var is_open = false

  <button class="primary" on.click={@is_open = true}><Icon name={icons.plus}/>"New promise"</button>
  if @is_open {
    <PromiseForm id={id} book={book} on.close={@is_open = false}/>
  }
}

view PromiseForm(id: Text, book: Book, on.close) {
  var sponsor = ""
  var typed_mentions = ""
  var typed_limit = ""

  <Modal title="New promise" on.close={on.close()}>
    <form
      on.submit={
        made = await Server.promises.make(id, form)
        kind: toasts.Kind = if made.placement.standing is :safe { :success } else { :warning }
        toasts.show("{made.name}: {verdict(made.placement)}", kind: kind, duration: 10s)
        on.close()
      }
    >
      <OverdueWarning book={book}/>
      <Field
        label="Sponsor"
        name="sponsor"
        required
        autocomplete="off"
        on.input={@sponsor = value}
      />
      <Field
        label="Mentions promised"
        name="mentions"
        type="number"
        required
        on.input={@typed_mentions = value}
      />
      <LimitField typed={edit @typed_limit}/>
      <div role="status">
        if @typed_mentions.to_int() is some(count)
            and 1 <= count <= 999
            and limit_in(@typed_limit) is :valid(limit) {
          <Preview placement={book.try_promise(@sponsor, count, limit)}/>
        } else {
          <p class="alert">"It will be number {book.entries.size + 1} in line."</p>
        }
      </div>
      <div>
        <label>
          "Script"
          <textarea
            name="script"
            rows="3"
            placeholder="What the announcer reads. You can add it later."
          ></textarea>
        </label>
      </div>
      <FormButtons submit="Make promise" on.cancel={on.close()}/>
    </form>
  </Modal>
}
