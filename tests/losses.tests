// A loss may have its scale after its closing bracket.
import spotter { Config }

import ./helpers { found_with }

fn found(text: Str) -> Text { found_with(text, Config {}) }

test found {
  "Net loss US$(1.2) million"            => "US$(1.2) million = USD -1200000.00"
  "Pérdida ($1.250,5) millones"          => "($1.250,5) millones = COP -1250500000.00"
  "Reverso ($45.000,00) Mil Sabores"     => "($45.000,00) Mil = COP unreadable"
  "Reverso (45.000,00) Mil Sabores"      => "(45.000,00) Mil = [COP] unreadable"
  "Reverso ($45.000,00)  Mil Sabores"    => "($45.000,00) = COP -45000.00"
  "Ventas (2027) millones"               => ""
  "Pérdida (45) millones de pesos"       => ""
  "($5) M/CTE"                           => "($5) M/CTE = COP -5.00"
  "$5 (USD) millones"                    => "$5 (USD) = USD 5.00"
  "($1.2 USD) million"                   => "($1.2 USD) million = USD -1200000.00"
  "($5 mil) millones"                    => "($5 mil) millones = COP -5000000000.00"
  "($5 millones) millones"               => "($5 millones) millones = COP unreadable"
  "($5 mil) mil millones"                => "($5 mil) mil millones = COP unreadable"
  "($5 mil millones) billones"           => "($5 mil millones) billones = COP unreadable"
  "($5 M) millones"                      => "($5 M) millones = COP unreadable"
  "$ - (1,2) millones de euros"          => "(1,2) millones de euros = EUR -1200000.00"
  "Compra de COP    (1.2) million USD"   => "(1.2) million USD = USD -1200000.00"
  "USD    $5 COP    ($1,2) millones COP" => "$5 COP = COP 5.00; ($1,2) millones COP = COP -1200000.00"
}

fn in_cell(title: Str, cell: Str) -> Text {
  found_with("Ciudad;{title}\nCali;{cell}", Config { reads_tables: true })
}

test in_cell {
  "Neto USD", "(1.2) million"                    => "(1.2) million = USD -1200000.00"
  "Neto USD (millones)", "(1.2) million"         => "(1.2) million = USD -1200000.00"
  "Neto USD (miles)", "(1.2) million"            => "(1.2) million = USD unreadable"
  "Neto (miles)", "(45) mil"                     => "(45) mil = [COP] unreadable"
  "Neto", "(45) millones de pesos"               => "(45) millones de pesos = COP -45000000.00"
  "Nota;Neto", "(45) millones de pesos;"         => ""
  "Pedido;Neto", "(1.250,50) millones de pesos;" => ""
}
