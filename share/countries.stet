// Where cocoa grows. Every buyer sees a pool's country, so it's chosen from this list and never
// typed, which leaves no room in it for a farm's name.

// `hue` gives a country the same color in every diagram.
pub table Country       | label: Str              | hue: Int {
  belize                | "Belize"                | 215
  bolivia               | "Bolivia"               | 345
  brazil                | "Brazil"                | 130
  cameroon              | "Cameroon"              | 170
  colombia              | "Colombia"              | 100
  costa_rica            | "Costa Rica"            | 185
  cote_d_ivoire         | "Côte d’Ivoire"         | 50
  dr_congo              | "DR Congo"              | 230
  dominican_republic    | "Dominican Republic"    | 255
  ecuador               | "Ecuador"               | 150
  ghana                 | "Ghana"                 | 75
  grenada               | "Grenada"               | 10
  guatemala             | "Guatemala"             | 205
  guinea                | "Guinea"                | 115
  haiti                 | "Haiti"                 | 275
  honduras              | "Honduras"              | 240
  india                 | "India"                 | 60
  indonesia             | "Indonesia"             | 0
  jamaica               | "Jamaica"               | 120
  liberia               | "Liberia"               | 285
  madagascar            | "Madagascar"            | 325
  malaysia              | "Malaysia"              | 265
  mexico                | "Mexico"                | 165
  nicaragua             | "Nicaragua"             | 220
  nigeria               | "Nigeria"               | 140
  panama                | "Panama"                | 305
  papua_new_guinea      | "Papua New Guinea"      | 40
  peru                  | "Peru"                  | 25
  philippines           | "Philippines"           | 245
  sao_tome_and_principe | "São Tomé and Príncipe" | 110
  sierra_leone          | "Sierra Leone"          | 180
  tanzania              | "Tanzania"              | 200
  togo                  | "Togo"                  | 90
  trinidad_and_tobago   | "Trinidad and Tobago"   | 355
  uganda                | "Uganda"                | 315
  venezuela             | "Venezuela"             | 295
  vietnam               | "Vietnam"               | 335
  elsewhere             | "Elsewhere"             | 65
}
