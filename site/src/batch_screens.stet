// A buyer's screens.
import icons { Icon }
import locale
import text_search
import ../../share/traces { BlendTag, Trace }
import ../../share/weights { in_grams, percent }
import ../../src/batches
import ./figures { OriginBar }
import ./layout { Shell }
import ./supply
import ./trace_view { TraceView }

view BatchesScreen(edit search: Text = "") at "/batches" in Shell {
  live released = await Server.batches.list()
  live found = @released.filter(it => text_search.contains(words_of(it), @search))

  <title>"Your batches"</title>
  <header>
    <hgroup><h1>"Your batches"</h1><p>"Open one to see the blends and farms behind it."</p></hgroup>
    <input
      type="search"
      aria-label="Find a batch"
      placeholder="Number, farm or country"
      value={edit @search}
    />
  </header>
  if @released.is_empty() {
    <p class="empty">"No batches have been released to you yet."</p>
  } else if @found.is_empty() {
    <p class="empty">"No batch matches that."</p>
  }
  <div class="batches">
    for brief in @found key brief.batch.number { <BatchCard brief={brief}/> }
  </div>
}

fn words_of(brief: Trace) -> Text {
  countries = supply.by_country(brief.strands).map(subtotal => Text(subtotal.country.label))
  "{brief.batch.title()} {farms_in(brief)} {countries.join(" ")}"
}

fn farms_in(brief: Trace) -> Text { brief.farms.map(farm => farm.full_name()).join(", ") }

view BatchCard(brief: Trace) {
  live countries = supply.by_country(brief.strands)

  <article class="card stack batch-card">
    <hgroup>
      <h2><a href="/batches/{brief.batch.number}">{brief.batch.title()}</a></h2>
      <p>"{in_grams(brief.grams)} · made {locale.date(brief.batch.made_on)}"</p>
    </hgroup>
    <OriginBar countries={@countries}/>
    <small class="muted">
      if brief.farms.is_empty() {
        "All from farms that stay unnamed"
      } else {
        named = percent(@countries.sum(subtotal => subtotal.named_grams), brief.grams)
        "{named} from {farms_in(brief)}"
      }
    </small>
  </article>
}

view BatchScreen(number: Int) at "/batches/{number}" in Shell {
  live opened = await Server.batches.open(number)

  <header>
    <BatchHeading batch={@opened.batch}/>
    <a class="button ghost screen-only" href="/batches">
      <Icon name={icons.arrow_left}/>"All batches"
    </a>
    <button class="ghost screen-only" on.click={Window.print()}>
      <Icon name={icons.printer}/>"Print"
    </button>
  </header>
  <TraceView batch={@opened}/>
}

pub view BatchHeading(batch: BlendTag) {
  <title>{batch.title()}</title>
  <hgroup><h1>{batch.title()}</h1><p>"Made {locale.date(batch.made_on, :long)}"</p></hgroup>
}
