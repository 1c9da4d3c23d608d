// Small things that several screens show.
import extra/data_table
import ../../share/countries { Country }
import ../../share/weights { in_grams, percent }
import ./supply { CountrySubtotal }

// A table with a total has all its rows on one page, so that they add up to it, even on paper.
pub const one_page = data_table.Query { page_size: 1_000_000_000 }

pub view CountryName(country: Country) {
  <span class="country tinted" style.--hue="{country.hue}">{country.label}</span>
}

// What's left of a lot or a blend, in grams and as a bar.
pub view StockLeft(left: Int, whole: Int) {
  <span class="stock" class.muted={left == 0}>
    {in_grams(left)}
    <progress aria-hidden="true" max={whole} value={left}></progress>
  </span>
}

// The countries of a batch, as one bar and its key.
pub view OriginBar(countries: [CountrySubtotal]) {
  whole = countries.sum(subtotal => subtotal.grams)

  <div class="origins">
    <div class="bar" aria-hidden="true">
      for subtotal in countries {
        <span
          class="tinted"
          style.--hue="{subtotal.country.hue}"
          style.flex-grow="{subtotal.grams}"
        ></span>
      }
    </div>
    <ul class="key">
      for subtotal in countries {
        <li>
          <CountryName country={subtotal.country}/>
          <span class="muted">" {percent(subtotal.grams, whole)}"</span>
        </li>
      }
    </ul>
  </div>
}
