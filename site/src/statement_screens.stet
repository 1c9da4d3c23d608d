// A buyer's statement, and the staff's preview of it. Both print the same.
import calls
import icons { Icon }
import locale
import time
import ../../share/periods { period_problem }
import ../../share/weights { percent }
import ../../src/statements { Statement }
import ./delivery_notes { DeliveryNotes, NoteRow }
import ./figures { CountryName }
import ./forms { Field }
import ./kilos { CountryLine, SupplyLine, Unit }
import ./layout { Shell }
import ./supplier_table { LotRow, SupplierRow, SupplierTable }

view StatementScreen(
  edit first: time.Date? = none,
  edit last: time.Date? = none,
  edit unit: Unit = :grams,
) at "/statement" in Shell {
  live statement = await Server.statements.open(@first, @last)

  <StatementView
    statement={@statement}
    unit={edit @unit}
    on.choose={(@first, @last) = (value.first, value.last)}
  />
}

view StatementPreview(
  id: Text,
  edit first: time.Date? = none,
  edit last: time.Date? = none,
  edit unit: Unit = :grams,
) at "/buyers/{id}/statement" in Shell {
  live statement = await Server.statements.preview(id, @first, @last)

  <p class="alert screen-only" role="status">"This is what {@statement.buyer_name} sees."</p>
  <StatementView
    statement={@statement}
    unit={edit @unit}
    on.choose={(@first, @last) = (value.first, value.last)}
  />
}

data Period { first: time.Date, last: time.Date }

view StatementView(statement: Statement, edit unit: Unit, on.choose: Period) {
  live period = "{locale.date(statement.first, :long)} to {locale.date(statement.last, :long)}"

  // The server would refuse it too, but by replacing the whole screen.
  fn choose(first: time.Date, last: time.Date) {
    if period_problem(first, last) is some(problem) { fail calls.invalid(problem) }
    on.choose(Period { first, last })
  }

  <title>"Statement for {statement.buyer_name}, {@period}"</title>
  <header>
    <hgroup>
      <h1>"Statement for {statement.buyer_name}"</h1>
      <p>"Cocoa delivered from {@period}"</p>
    </hgroup>
    <button class="ghost screen-only" on.click={Window.print()}>
      <Icon name={icons.printer}/>"Print"
    </button>
  </header>

  <div class="choices screen-only">
    // allow(unchecked-edit): it only chooses what to show, and saves nothing.
    <form class="period" data-never-store="" on.submit={choose(form)}>
      <Field label="First day" name="first" type="date" value="{statement.first}" required/>
      <Field label="Last day" name="last" type="date" value="{statement.last}" required/>
      <button>"Show"</button>
    </form>
    <div class="segmented" role="group" aria-label="Unit">
      for choice in Unit.all {
        <button type="button" aria-pressed={choice == @unit} on.click={@unit = choice}>
          {choice.label}
        </button>
      }
    </div>
  </div>
  if statement.deliveries.is_empty() {
    <p class="empty">"There were no deliveries in this period."</p>
  } else {
    <Figures statement={statement} unit={@unit}/>
  }
}

view Figures(statement: Statement, unit: Unit) {
  live total = kilos.total(statement.grams).shown_in(unit)
  live countries = kilos.by_country(statement.strands)
  live suppliers = kilos.by_supplier(statement.strands, statement.farms).map(it => row_of(it, unit))
  live notes =
    kilos.by_delivery(statement.deliveries).map(it => NoteRow(it.note, it.weight.shown_in(unit)))

  <dl class="stats">
    <div><dt>"Cocoa delivered"</dt><dd>{@total}</dd></div>
    <div><dt>"Deliveries"</dt><dd>"{statement.deliveries.size}"</dd></div>
    <div>
      <dt>"From named farms"</dt>
      <dd>{percent(@countries.sum(it => it.subtotal.named_grams), statement.grams)}</dd>
    </div>
  </dl>
  if unit is :kilograms {
    <p class="muted">"Each weight is rounded up or down, so that the rows add up to the total."</p>
  }
  <section id="countries">
    <h2>"Countries"</h2>
    <ul class="list">
      for CountryLine { subtotal, weight } in @countries key subtotal.country {
        <li>
          <div><CountryName country={subtotal.country}/></div>
          <span class="number">{weight.shown_in(unit)}</span>
          <span class="number muted share">{percent(subtotal.grams, statement.grams)}</span>
        </li>
      }
    </ul>
  </section>
  <section id="suppliers">
    <h2>"Farms and pools"</h2>
    <p class="muted">"Farms choose who sees their name, and the rest are pooled by country."</p>
    <SupplierTable rows={@suppliers} total={@total}/>
  </section>
  <DeliveryNotes rows={@notes} total={@total} names_batches/>
}

fn row_of(line: SupplyLine, unit: Unit) -> SupplierRow {
  lots = line.lots.map(it => LotRow { label: it.lot.label, weight: it.weight.shown_in(unit) })
  SupplierRow(line.supply, line.weight.shown_in(unit), lots)
}
