// Who buys what from whom. Every name here is made up.

pub table Department | label: Str     | german: Str {
  works              | "Public works" | "Bauhof"
  buildings          | "Buildings"    | "Hochbauamt"
  schools            | "Schools"      | "Schulamt"
  parks              | "Parks"        | "Grünflächenamt"
  town_hall          | "Town hall"    | "Hauptamt"
  fire               | "Fire brigade" | "Feuerwehr"
  culture            | "Culture"      | "Kulturamt"
}

pub table Purpose | label: Str {
  roads           | "Road repairs"
  signs           | "Traffic signs"
  vehicles        | "Vehicle repairs"
  roofing         | "Roofing"
  electrics       | "Electrical work"
  heating         | "Heating"
  plumbing        | "Plumbing"
  painting        | "Painting"
  cleaning        | "Cleaning"
  furniture       | "Furniture"
  stationery      | "Stationery"
  computers       | "Computers"
  software        | "Software"
  consulting      | "Consulting"
  trees           | "Tree care"
  planting        | "Planting"
  playgrounds     | "Play equipment"
  gear            | "Protective gear"
  staging         | "Stage and sound"
  printing        | "Printing"
  catering        | "Catering"
}

pub table Supplier | label: Str {
  kessler          | "Kessler Tiefbau"
  lenz             | "Schilderwerk Lenz"
  yilmaz           | "Kfz-Technik Yilmaz"
  brandt           | "Dachbau Brandt"
  funke            | "Elektro Funke"
  nowak            | "Haustechnik Nowak"
  roth             | "Malerbetrieb Roth"
  blank            | "Blank & Söhne"
  eichner          | "Bürowelt Eichner"
  albrecht         | "Systemhaus Albrecht"
  seidel           | "Seidel & Partner"
  vogt             | "Gartenbau Vogt"
  haas             | "Spielgeräte Haas"
  krueger          | "Brandschutz Krüger"
  marino           | "Bühnentechnik Marino"
  weiss            | "Druckerei Weiß"
  huber            | "Landküche Huber"
}
