// A buyer's statement, and the staff's preview of it. Both print the same.
import calls
import icons { Icon }
import locale
import router
import time
import ../../share/periods { period_problem }
import ../../share/weights { in_grams, percent }
import ../../src/statements { Statement }
import ./delivery_notes { DeliveryNotes }
import ./figures { CountryName }
import ./forms { Field }
import ./layout { Shell }
import ./supply
import ./trace_view { SupplierTable }

view StatementScreen(first: time.Date? = none, last: time.Date? = none) at "/statement" in Shell {
  live statement = await Server.statements.open(first, last)

  <StatementView
    statement={@statement}
    on.choose={router.replace("/statement?first={value.first}&last={value.last}")}
  />
}

view StatementPreview(
  id: Text,
  first: time.Date? = none,
  last: time.Date? = none,
) at "/buyers/{id}/statement" in Shell {
  live statement = await Server.statements.preview(id, first, last)

  <p class="alert screen-only" role="status">"This is what {@statement.buyer_name} sees."</p>
  <StatementView
    statement={@statement}
    on.choose={router.replace("/buyers/{id}/statement?first={value.first}&last={value.last}")}
  />
}

data Period { first: time.Date, last: time.Date }

view StatementView(statement: Statement, on.choose: Period) {
  live period = "{locale.date(statement.first, :long)} to {locale.date(statement.last, :long)}"

  // The server would refuse it too, but by replacing the whole screen.
  fn choose(first: time.Date, last: time.Date) {
    if period_problem(first, last) is some(problem) { fail calls.invalid(problem) }
    on.choose(Period { first, last })
  }

  <title>"Statement for {statement.buyer_name}, {@period}"</title>
  <header>
    <hgroup>
      <h1>"Statement for {statement.buyer_name}"</h1>
      <p>"Cocoa delivered from {@period}"</p>
    </hgroup>
    <button class="ghost screen-only" on.click={Window.print()}>
      <Icon name={icons.printer}/>"Print"
    </button>
  </header>

  // allow(unchecked-edit): it only chooses what to show, and saves nothing.
  <form class="period screen-only" data-never-store="" on.submit={choose(form)}>
    <Field label="First day" name="first" type="date" value="{statement.first}" required/>
    <Field label="Last day" name="last" type="date" value="{statement.last}" required/>
    <button>"Show"</button>
  </form>
  if statement.deliveries.is_empty() {
    <p class="empty">"There were no deliveries in this period."</p>
  } else {
    <Figures statement={statement}/>
  }
}

view Figures(statement: Statement) {
  live countries = supply.by_country(statement.strands)

  <dl class="stats">
    <div><dt>"Cocoa delivered"</dt><dd>{in_grams(statement.grams)}</dd></div>
    <div><dt>"Deliveries"</dt><dd>"{statement.deliveries.size}"</dd></div>
    <div>
      <dt>"From named farms"</dt>
      <dd>{percent(@countries.sum(it => it.named_grams), statement.grams)}</dd>
    </div>
  </dl>
  <section id="countries">
    <h2>"Countries"</h2>
    <ul class="list">
      for share in @countries {
        <li>
          <div><CountryName country={share.country}/></div>
          <span class="number">{in_grams(share.grams)}</span>
          <span class="number muted share">{percent(share.grams, statement.grams)}</span>
        </li>
      }
    </ul>
  </section>
  <section id="suppliers">
    <h2>"Farms and pools"</h2>
    <p class="muted">"Farms choose who sees their name, and the rest are pooled by country."</p>
    <SupplierTable strands={statement.strands} farms={statement.farms}/>
  </section>
  <DeliveryNotes notes={statement.deliveries} names_batches/>
}
