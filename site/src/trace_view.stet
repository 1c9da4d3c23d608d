// All that's shown of a Trace. A buyer's screen and the staff's preview both draw this.
import widgets/tabs
import ../../share/traces { NamedFarm, Trace }
import ../../share/weights { in_grams, percent }
import ./delivery_notes { DeliveryNotes, NoteRow }
import ./diagram { Diagram }
import ./figures { OriginBar }
import ./outline { Outline }
import ./supplier_table { LotRow, SupplierRow, SupplierTable }
import ./supply { Supply }

table Form | label: Str {
  diagram  | "Diagram"
  outline  | "Outline"
}

pub view TraceView(batch: Trace) {
  live tree = supply.tree_of(batch)
  live countries = supply.by_country(batch.strands)
  live suppliers = supply.by_supplier(batch.strands, batch.farms).map(row_of)
  live notes = batch.deliveries.map(note => NoteRow(note, in_grams(note.grams)))

  // A phone has room for more of the outline than of the diagram. Past five stages, though, the
  // outline's indents close up, which makes it harder to see what went into what.
  live has_few_stages = batch.strands.all(strand => strand.route.size <= 4)
  var shown: Form = if @has_few_stages and Window.matches_media("(max-width: 640px)") {
    :outline
  } else {
    :diagram
  }

  <dl class="stats">
    <div><dt>"Cocoa in this batch"</dt><dd>{in_grams(batch.grams)}</dd></div>
    <div>
      <dt>"From named farms"</dt>
      <dd>{percent(@countries.sum(it => it.named_grams), batch.grams)}</dd>
    </div>
    <div><dt>"Named farms"</dt><dd>"{batch.farms.size}"</dd></div>
    <div><dt>"Countries"</dt><dd>"{@countries.size}"</dd></div>
  </dl>
  <OriginBar countries={@countries}/>
  <div class="card stack supply-tree">
    <tabs.Tabs
      id="tree"
      class="screen-only"
      aria-label="Supply tree"
      items={Form.all}
      selected={@shown}
      on.select={@shown = value}
    >
      view label(choice) { {choice.label} }
    </tabs.Tabs>
    <tabs.Panel id="tree">
      match @shown {
        :diagram => <Diagram tree={@tree}/>
        :outline => <Outline tree={@tree}/>
      }
    </tabs.Panel>
    <small class="muted">
      "Each weight is what reached this batch. Farms choose who sees their name, and the rest are pooled by country."
    </small>
  </div>
  <section>
    <h2>"Farms and pools"</h2>
    <SupplierTable rows={@suppliers} total={in_grams(batch.grams)}/>
  </section>
  if not @notes.is_empty() {
    <DeliveryNotes rows={@notes} total={in_grams(@notes.sum(note => note.grams))}/>
  }
  <Stories farms={batch.farms.filter(farm => not farm.story.is_blank())}/>
}

fn row_of(given: Supply) -> SupplierRow {
  lots = given.lots.map(lot => LotRow { label: lot.label, weight: in_grams(lot.grams) })
  SupplierRow(given, in_grams(given.grams), lots)
}

view Stories(farms: [NamedFarm]) {
  if not farms.is_empty() {
    <section>
      <h2>"In the farmers' words"</h2>
      <div class="stories">
        for farm in farms {
          <figure class="card">
            <p>{farm.story}</p>
            <figcaption class="muted wraps-on-paper">"{farm.name}, {farm.region}"</figcaption>
          </figure>
        }
      </div>
    </section>
  }
}
