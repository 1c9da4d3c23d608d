// Small things that several screens show.
import ../../share/countries { Country }
import ../../share/weights { in_grams }

pub view CountryName(country: Country) {
  <span class="country tinted" style.--hue="{country.hue}">{country.label}</span>
}

// What's left of a lot or a blend, in grams and as a bar.
pub view StockLeft(left: Int, whole: Int) {
  <span class="stock" class.muted={left == 0}>
    {in_grams(left)}
    <progress aria-hidden="true" max={whole} value={left}></progress>
  </span>
}
