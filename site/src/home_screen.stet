// The first screen lists every series, and is where a producer sets up a new one.
import icons { Icon }
import router
import ../../src/account
import ../../src/series
import ./layout { Field, FormButtons, Modal, Office }
import ./scoreboard { ScoreBanner }

view Home() at "/" in Office {
  live me = await Server.account.me()
  live boards = await Server.series.list()
  var is_adding = false

  <header>
    <h1>"Series"</h1>
    if @me.may.has(:produce) {
      <button class="primary" on.click={@is_adding = true}>
        <Icon name={icons.plus}/>
        "New series"
      </button>
    }
  </header>
  if @boards.is_empty() {
    <div class="empty">
      <h2>"No series yet"</h2>
      <p>"Once a producer has set one up, sales staff can enter what each sponsor is owed."</p>
    </div>
  }
  for board in @boards {
    address: Href = if @me.may.has(:see_promises) {
      "/series/{board.id}"
    } else {
      "/series/{board.id}/booth"
    }
    <a class="series-link" href={address}><ScoreBanner board={board}/></a>
  }
  if @is_adding { <NewSeries on.close={@is_adding = false}/> }
}

view NewSeries(on.close) {
  <Modal title="New series" on.close={on.close()}>
    <form
      on.submit={
        id = await Server.series.create(form)
        router.push("/series/{id}")
      }
    >
      <Field label="Name of the series" name="title" placeholder="Conference Finals" required/>
      <Field label="First team" name="first_team" required/>
      <Field label="Second team" name="second_team" required/>
      <div>
        <label>
          "Mentions that fit in a game"
          <input name="slots" type="number" value="8" required/>
          <small>"You can change this for each game afterward."</small>
        </label>
      </div>
      <div>
        <label>
          "Most per sponsor"
          <input name="most_per_sponsor" type="number" placeholder="No limit"/>
          <small>"This is for each game too, and a sponsor's promises share it."</small>
        </label>
      </div>
      <FormButtons submit="Create series" on.cancel={on.close()}/>
    </form>
  </Modal>
}
