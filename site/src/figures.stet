// Small things that several screens show.
import ../../share/countries { Country }

pub view CountryName(country: Country) {
  <span class="country tinted" style.--hue="{country.hue}">{country.label}</span>
}
