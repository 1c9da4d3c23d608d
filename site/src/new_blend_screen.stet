// The form that records a blend.
import calls
import icons { Icon }
import locale
import router
import text_search
import widgets/combobox { Combobox }
import ../../share/products { Product }
import ../../share/weights { Grams, in_grams }
import ../../src/blends { Ingredient, Recipe, Source, Stock }
import ./forms { Field, FormButtons }
import ./layout { Shell }

// An ingredient as it's being typed. It has no label or farm, since a colleague may correct those.
data Line { key source: Source, grams: Grams? = none }

fn recipe_of(lines: [Line]) -> Recipe {
  ingredients = lines.map(line => Ingredient {
    source: line.source,
    grams: line.grams else fail calls.invalid("Enter how many grams of each went in."),
  })

  Recipe.of(ingredients) else fail calls.invalid("A blend takes from 1 to 100 ingredients.")
}

view NewBlendScreen() at "/blends/new" in Shell {
  live stocks = await Server.blends.stocks()
  var today = locale.local_date(Clock.now())
  var lines = List<Line>()
  live unused = @stocks.filter(stock => stock.left > 0 and not @lines.any(line => line.source == stock.source))

  <title>"New blend"</title>
  <h1>"New blend"</h1>

  // allow(unchecked-edit): the form only suggests today's date.
  <form
    class="card new-blend"
    on.submit={
      number = await Server.blends.add(recipe_of(@lines), form)
      router.push("/blends/{number}")
    }
  >
    <Field
      label="Name"
      name="name"
      hint="Only staff see this. Buyers see the product and a number."
      required
      autocomplete="off"
    />
    <div class="field-pair">
      <div><label>"Product" <select name="product"><ProductOptions/></select></label></div>
      <Field label="Made on" name="made_on" type="date" value={@today} required/>
    </div>
    <h2>"What went in"</h2>
    <StockPicker
      offered={@unused}
      on.pick={@lines.push(Line { source: value.source })}
    />
    for i, line in @lines {
      <LineFields
        stock={@stocks.first_where(it => it.source == line.source)}
        grams={edit @lines[i].grams}
        on.remove={@lines.retain(it => it.source != line.source)}
      />
    }
    <div class="total">
      "Total" <output>{in_grams(@lines.sum(line => Int(line.grams else 0)))}</output>
    </div>
    <FormButtons submit="Record blend" on.cancel={router.push("/blends")}/>
  </form>
}

pub view ProductOptions() {
  for product in Product.all { <option value={product.name}>{product.label}</option> }
}

view StockPicker(offered: [Stock], on.pick: Stock) {
  var search = ""

  <Combobox
    aria-label="Add a lot or a blend"
    placeholder="Add a lot or a blend, by its label, farm or name"
    text={@search}
    options={offered.filter(stock => text_search.contains("{stock.code} {stock.name}", @search))}
    mode={:auto_highlight}
    no_options="Nothing in stock matches."
    on.input={@search = value}
    on.pick={
      @search = ""
      on.pick(value)
    }
  >
    view row(stock) {
      <strong>{stock.code}</strong>
      <span class="grow">{stock.name}</span>
      <span class="muted number">{in_grams(stock.left)}</span>
    }
  </Combobox>
}

// `stock` follows the server, and is none if a colleague has deleted it meanwhile.
view LineFields(stock: Stock?, edit grams: Grams?, on.remove) {
  live code = Text(stock?.code else "Deleted ingredient")
  live left = stock?.left else 0

  <div class="line">
    <div class="grow">
      <p><strong>{@code}</strong>" {stock?.name else ""}"</p>
      if @grams is some(wanted) and wanted > @left {
        <small class="danger">"Only {in_grams(@left)} is left."</small>
      } else {
        <small class="muted">"{in_grams(@left)} in stock"</small>
      }
    </div>
    <button
      type="button"
      class="ghost"
      aria-label="Use all of {@code}"
      on.click={@grams = Grams.of(@left)}
    >
      "Use all"
    </button>
    <div class="amount">
      <span class="input">
        <input aria-label="Grams of {@code}" inputmode="numeric" value={edit @grams} required/>
        <span>"g"</span>
      </span>
    </div>
    <button
      type="button"
      class="ghost icon"
      aria-label="Remove {@code}"
      on.click={on.remove()}
    >
      <Icon name={icons.x}/>
    </button>
  </div>
}
