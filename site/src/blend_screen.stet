// One blend, as staff see it. While they preview it as a buyer, the screen leaves out all that's
// only for staff, so that it's safe to print for that buyer.
import editing { Draft }
import icons { Icon }
import locale
import router
import widgets/dialog
import ../../share/weights { in_grams }
import ../../src/blends { ListedBlend, Transfer }
import ../../src/buyers
import ../../src/deliveries
import ../../src/releases
import ./batch_screens { BatchHeading }
import ./deliveries_screen { DeliveryTable }
import ./delivery_form { RecordDelivery }
import ./forms { Field, FormButtons, FormDialog }
import ./layout { Shell }
import ./new_blend_screen { ProductOptions }
import ./releasing { PreviewBar, Recipients }
import ./trace_view { TraceView }

view BlendScreen(number: Int, buyer: Text? = none) at "/blends/{number}" in Shell {
  live record = await Server.blends.one(number)
  live shown = await Server.releases.preview(number, buyer)
  live recipients = await Server.releases.recipients(number)
  live delivered = await Server.deliveries.list(number)
  live all_buyers = await Server.buyers.list()

  if buyer is none {
    <StaffHeader
      blend={@record.blend}
      may_delete={@record.used_in.is_empty() and @recipients.is_empty()}
    >
      <RecordDelivery offered={[@record.blend]} all_buyers={@all_buyers}/>
    </StaffHeader>
  } else {
    <header><BatchHeading batch={@shown.batch}/></header>
  }
  <PreviewBar number={number} all_buyers={@all_buyers} shown_id={buyer} recipients={@recipients}/>
  <TraceView batch={@shown}/>
  if buyer is none {
    <div class="columns">
      <Transfers id="made-from" heading="Made from" transfers={@record.made_from}/>
      <Transfers id="used-in" heading="Used in" transfers={@record.used_in}/>
      <Recipients
        number={number}
        recipients={@all_buyers.filter(it => @recipients.has(it.id))}
        delivered_to={@delivered.map(it => it.buyer_id)}
      />
    </div>
    <section>
      <h2>"Deliveries"</h2>
      <p id="left" class="muted">"{in_grams(@record.blend.left)} of this blend is left."</p>
      if not @delivered.is_empty() { <DeliveryTable listed={@delivered}/> }
    </section>
  }
}

view StaffHeader(blend: ListedBlend, may_delete: Bool, children: view()) {
  var is_editing = false

  <title>"{blend.code} {blend.details.name}"</title>
  <header>
    <hgroup>
      <h1 class="wraps-on-paper">{blend.details.name}</h1>
      <p>"{blend.code} · {blend.details.product.label} · made {locale.date(blend.made_on)}"</p>
    </hgroup>
    <button class="ghost" on.click={@is_editing = true}><Icon name={icons.pencil}/>"Edit"</button>
    if may_delete { <DeleteButton blend={blend}/> }
    children()
  </header>
  if @is_editing {
    <BlendEditor blend={blend} on.close={@is_editing = false}/>
  }
}

pub view Transfers(heading: Str, transfers: [Transfer], empty: Str = "Nothing yet.", ...section) {
  <section ...>
    <h2>{heading}</h2>
    if transfers.is_empty() { <p class="muted">{empty}</p> }
    <ul class="list">
      for transfer in transfers key transfer.other.source {
        other = transfer.other
        <li>
          <div>
            if other.source is :blend(number) {
              <a href="/blends/{number}">{other.code}</a>
            } else {
              {other.code}
            }
            <small>{other.name}</small>
          </div>
          <span class="number">{in_grams(transfer.grams)}</span>
        </li>
      }
    </ul>
  </section>
}

view DeleteButton(blend: ListedBlend) {
  <button
    class="ghost"
    on.click={
      detail = "Its {in_grams(blend.grams)} will go back to the lots and blends that it came from."
      if await dialog.confirm(
        "Delete {blend.code}?",
        detail,
        accept: "Delete blend",
        is_destructive: true,
      ) {
        await Server.blends.delete(blend.number)
        router.replace("/blends")
      }
    }
  >
    <Icon name={icons.trash}/>"Delete"
  </button>
}

view BlendEditor(blend: ListedBlend, on.close) {
  var draft = Draft.of(blend.details)

  <FormDialog title="Edit {blend.code}" on.close={on.close()}>
    <form
      edits={edit @draft}
      key={blend.number}
      on.submit={
        await Server.blends.update(blend.number, form)
        on.close()
      }
    >
      <Field label="Name" value={edit @draft.name} required autofocus/>
      <label>"Product" <select value={edit @draft.product}><ProductOptions/></select></label>
      <p class="muted">"To change what went in, delete the blend and record it again."</p>
      <FormButtons submit="Save" on.cancel={on.close()}/>
    </form>
  </FormDialog>
}
