// A farmer's one screen.
import editing { Draft }
import locale
import extra/data_table
import widgets/toasts
import ../../share/weights { in_grams }
import ../../src/consent
import ../../src/my_farm { OwnLot, Story }
import ./consent_list { BuyerChoices, ChoiceHistory }
import ./layout { Shell }

view MyFarmScreen() at "/my-farm" in Shell {
  live farm = await Server.my_farm.overview()
  live offered = await Server.consent.offered()
  live choices = await Server.consent.history()

  <title>{@farm.name}</title>
  <header>
    <hgroup><h1>{@farm.name}</h1><p>"{@farm.region}, {@farm.country.label}"</p></hgroup>
  </header>
  <div class="columns">
    <section class="wide">
      <h2>"Who may see your name"</h2>
      <p class="muted">
        "Only your farm decides. Every other buyer sees your cocoa in a pool of unnamed farms from {@farm.country.label}, in old batches as well as new ones."
      </p>
      <BuyerChoices offered={@offered}/>
    </section>
    <section>
      <h2>"Your story"</h2>
      <StoryForm story={@farm.story}/>
    </section>
  </div>
  <div class="columns">
    <section class="wide">
      <h2>"Your lots"</h2>
      <LotTable lots={@farm.lots}/>
    </section>
    <section>
      <h2>"Your farm's choices"</h2>
      <p class="muted choosers">"Who can choose: {@farm.people.join(", ")}."</p>
      <ChoiceHistory choices={@choices}/>
    </section>
  </div>
}

view StoryForm(story: Story) {
  var draft = Draft.of(story)

  <form
    edits={edit @draft}
    key={1}
    on.submit={
      await Server.my_farm.set_story(form)
      toasts.show("Your story is saved.", kind: :success)
    }
  >
    <div>
      <label>
        "A few words about your farm" <textarea class="story" value={edit @draft}></textarea>
      </label>
      <small class="muted">"Only buyers who see your name can read this."</small>
    </div>
    <footer><button>"Save story"</button></footer>
  </form>
}

view LotTable(lots: List<OwnLot>) {
  live columns = [
    data_table.column("label", "Lot"),
    data_table.column("received_on", "Received"),
    data_table.column("grams", "Weight"),
    data_table.column("used", "Blended so far"),
  ]
  live table = data_table.table(lots, lot => lot.label, @columns, default_sort: "-received_on")

  <data_table.Table table={@table} label="Lots" empty="No lots have been recorded yet.">
    view cell(lot, field) {
      match field {
        "label" => <strong>{lot.label}</strong>
        "received_on" => "{locale.date(lot.received_on)}"
        "grams" => "{in_grams(lot.grams)}"
        else => "{in_grams(lot.used)}"
      }
    }
  </data_table.Table>
  if lots.size > 10 { <data_table.Footer table={@table}/> }
}
