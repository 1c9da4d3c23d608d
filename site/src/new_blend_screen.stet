// The form that records a blend.
import drafts
import editing { Draft }
import icons { Icon }
import locale
import router
import widgets/combobox
import ../../share/products { Product }
import ../../share/weights { Grams, in_grams }
import ../../src/blends { NewBlend, Source, Stock }
import ../../src/farms { ListedFarm }
import ./forms { DateField, Field }
import ./layout { Shell }
import ./picking

view NewBlendScreen() at "/blends/new" in Shell {
  live stocks = await Server.blends.stocks()
  live all_farms = await Server.farms.list()
  var today = locale.local_date(Clock.now())
  var draft = Draft<NewBlend>.blank().preset((edit blend) => {
    blend.details.product.set(:beans)
    if @today is some(date) { blend.made_on.set(date) }
  })

  live chosen = @draft.recipe.filter_map(line => line.source.value())

  <title>"New blend"</title>
  <h1>"New blend"</h1>
  <form
    class="card new-blend"
    edits={edit @draft}
    key={1}
    on.submit={
      number = await Server.blends.add(form)
      router.push("/blends/{number}")
    }
  >
    <drafts.Autosave name="new blend"/>
    <Field
      label="Name"
      value={edit @draft.details.name}
      hint="Only staff see this. Buyers see the product and a number."
      required
      autocomplete="off"
    />
    <div class="field-pair">
      <div>
        <label>
          "Product" <select value={edit @draft.details.product}><ProductOptions/></select>
        </label>
      </div>
      <DateField label="Made on" date={edit @draft.made_on}/>
    </div>
    <h2>"What went in"</h2>
    <div form-part={edit @draft.recipe}>
      <StockPicker
        stocks={@stocks}
        all_farms={@all_farms}
        chosen={@chosen}
        on.pick={@draft.recipe.add().source.set(value.source)}
      />
    </div>
    for i, line in @draft.recipe {
      <LineFields
        stock={@stocks.first_where(it => it.source == line.source.value())}
        grams={edit @draft.recipe[i].grams}
        on.remove={_ = @draft.recipe.remove(i)}
      />
    }
    <div class="total">
      "Total" <output>{in_grams(@draft.recipe.sum(line => Int(line.grams.value() else 0)))}</output>
    </div>
    <footer>
      // Without the reset, the draft would be back when the form next opens.
      <button
        type="button"
        on.click={
          form.reset()
          router.push("/blends")
        }
      >
        "Cancel"
      </button>
      <button class="primary">"Record blend"</button>
    </footer>
  </form>
}

pub view ProductOptions() {
  for product in Product.all { <option value={product.name}>{product.label}</option> }
}

// This has a field of its own, since a Combobox with no option active lets Enter send the form.
view StockPicker(stocks: [Stock], all_farms: [ListedFarm], chosen: [Source], on.pick: Stock) {
  var search = ""
  live offer = picking.stock_for(stocks, all_farms, chosen, @search)
  live mode: combobox.Mode = if @offer.refusal is none { :auto_highlight } else { :suggest }
  live list = combobox.choices(@offer.options, mode: @mode, on.pick: add(value))

  fn add(stock: Stock) {
    @search = ""
    on.pick(stock)
  }

  fn enter(key: KeyEvent) {
    // The browser would send the form, and so record the blend.
    key.prevent_default()

    // A key that's held down mustn't add from the list that it has just opened.
    if key.repeat { return }
    if @list.active_id is not none {
      _ = @list.press(key)
    } else if not @search.is_empty() {
      @list.open()
    }
  }

  <input
    role="combobox"
    aria-label="Add a lot or a blend"
    placeholder="Add a lot or a blend, by its label, farm or name"
    autocomplete="off"
    aria-autocomplete="list"
    aria-expanded={@list.is_showing}
    aria-controls={@list.id}
    aria-activedescendant={@list.active_id}
    value={@search}
    on.input={
      @search = value
      @list.start_over()
    }
    on.keydown={if event.key == "Enter" { enter(event) } else { _ = @list.press(event) }}
    on.click={@list.open()}
    on.blur={@list.close()}
  />

  // The reason is in the list, which may cover what's above the field or what's below it.
  <combobox.Listbox
    list={@list}
    no_options={
      @offer.refusal else if @search.is_empty() { "" } else { "Nothing in stock matches." }
    }
  >
    view heading(_, at) {
      if at == 0 and @offer.refusal is some(reason) {
        <p class="refusal danger" role="alert">{reason}</p>
      }
    }
    view row(stock) {
      <strong>{stock.code}</strong>
      <span class="grow">{stock.name}</span>
      <span class="muted number">{in_grams(stock.left)}</span>
    }
  </combobox.Listbox>
}

// `stock` follows the server, and is none if a colleague has deleted it meanwhile.
view LineFields(stock: Stock?, edit grams: Draft<Grams>, on.remove) {
  live code = Text(stock?.code else "Deleted ingredient")
  live left = stock?.left else 0

  <div class="line">
    <div class="grow">
      <p><strong>{@code}</strong>" {stock?.name else ""}"</p>
      if @grams.value() is some(wanted) and wanted > @left {
        <small class="danger">"Only {in_grams(@left)} is left."</small>
      } else {
        <small class="muted">"{in_grams(@left)} in stock"</small>
      }
    </div>
    <button
      type="button"
      class="ghost"
      aria-label="Use all of {@code}"
      on.click={if Grams.of(@left) is some(all) { @grams.set(all) }}
    >
      "Use all"
    </button>
    <div class="amount">
      <span class="input">
        <input aria-label="Grams of {@code}" inputmode="numeric" value={edit @grams} required/>
        <span>"g"</span>
      </span>
    </div>
    <button type="button" class="ghost icon" aria-label="Remove {@code}" on.click={on.remove()}>
      <Icon name={icons.x}/>
    </button>
  </div>
}
