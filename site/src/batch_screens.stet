// A buyer's screens.
import locale
import ../../share/products { blend_code }
import ../../share/traces { BlendTag }
import ../../src/batches
import ./layout { Shell }
import ./trace_view { TraceView }

view BatchScreen(number: Int) at "/batches/{number}" in Shell {
  live opened = await Server.batches.open(number)

  <title>{title_of(@opened.batch)}</title>
  <header>
    <hgroup>
      <h1>{title_of(@opened.batch)}</h1><p>"Made {locale.date(@opened.batch.made_on, :long)}"</p>
    </hgroup>
  </header>
  <TraceView batch={@opened}/>
}

pub fn title_of(batch: BlendTag) -> Text { "{batch.product.label} {blend_code(batch.number)}" }
