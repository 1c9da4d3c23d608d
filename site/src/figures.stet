// Small things that several screens show.
import extra/data_table
import ../../share/countries { Country }
import ../../share/weights { in_grams, percent }
import ./supply { CountryShare }

// A table with a total has all its rows on one page, so that they add up to it, even on paper.
pub const one_page = data_table.Query { page_size: 1_000_000_000 }

pub view CountryName(country: Country) {
  <span class="country tinted" style.--hue="{country.hue}">{country.label}</span>
}

// What's left of a lot or a blend, in grams and as a bar.
pub view StockLeft(left: Int, whole: Int) {
  <span class="stock" class.muted={left == 0}>
    {in_grams(left)}
    <progress aria-hidden="true" max={whole} value={left}></progress>
  </span>
}

// The countries of a batch or a statement, as one bar and its key.
pub view OriginBar(countries: [CountryShare]) {
  whole = countries.sum(share => share.grams)

  <div class="origins">
    <div class="bar" aria-hidden="true">
      for share in countries {
        <span
          class="tinted"
          style.--hue="{share.country.hue}"
          style.flex-grow="{share.grams}"
        ></span>
      }
    </div>
    <ul class="key">
      for share in countries {
        <li>
          <CountryName country={share.country}/>
          <span class="muted">" {percent(share.grams, whole)}"</span>
        </li>
      }
    </ul>
  </div>
}
