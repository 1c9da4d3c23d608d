// Where all of one lot is now, for staff.
import locale
import ../../share/weights { in_grams }
import ../../src/whereabouts { Delivered }
import ./blend_screen { Transfers }
import ./layout { Shell }

view LotScreen(id: Text) at "/lots/{id}" in Shell {
  live found = await Server.whereabouts.find(id)
  live lot = @found.lot
  live blended = @found.in_blends.sum(it => it.grams)
  live delivered = @found.in_deliveries.sum(it => it.grams)

  <title>"Lot {@lot.details.label}"</title>
  <header>
    <hgroup>
      <h1>"Where {@lot.details.label} is now"</h1>
      <p>"{@lot.farm_name} · received {locale.date(@lot.details.received_on)}"</p>
    </hgroup>
  </header>
  <dl class="stats">
    <div><dt>"Still in the lot"</dt><dd>{in_grams(@lot.left)}</dd></div>
    <div><dt>"In blends"</dt><dd>{in_grams(@blended)}</dd></div>
    <div><dt>"Delivered"</dt><dd>{in_grams(@delivered)}</dd></div>
    <div><dt>"In all"</dt><dd>{in_grams(@lot.left + @blended + @delivered)}</dd></div>
  </dl>
  <div class="columns">
    <Transfers id="in-blends" heading="Left in blends" transfers={@found.in_blends} empty="None."/>
    <InDeliveries listed={@found.in_deliveries}/>
  </div>
}

view InDeliveries(listed: [Delivered]) {
  <section id="in-deliveries">
    <h2>"In deliveries"</h2>
    if listed.is_empty() { <p class="muted">"None."</p> }
    <ul class="list">
      for part in listed key part.delivery.number {
        delivery = part.delivery
        <li>
          <div>
            "{delivery.code} to {delivery.buyer_name}"
            <small>"{locale.date(delivery.delivered_on)} · from {delivery.blend_code}"</small>
          </div>
          <span class="number">{in_grams(part.grams)}</span>
        </li>
      }
    </ul>
  </section>
}
