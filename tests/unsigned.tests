import spotter { Config }

import ./helpers { found }

test found {
  "Ventas\t1.234,56"    => "1.234,56 = [COP] 1234.56"
  "Ajuste;-0,50;"       => "-0,50 = [COP] -0.50"
  "Comisión (1.500)"    => "(1.500) = [COP] -1500.00 or -1.50 (no_evidence)"
  "unos 50 mil"         => "50 mil = [COP] 50000.00"
  "Ventas 450.000"      => "450.000 = [COP] 450000.00 or 450.00 (no_evidence)"
  "Factura: 1.234,56"   => "1.234,56 = [COP] 1234.56"
  "Total pedido 45.000" => "45.000 = [COP] 45000.00 or 45.00 (no_evidence)"
  "$10,50-20,50"        => "$10,50 = COP 10.50; 20,50 = [COP] 20.50"
  "1.500 1.234,56"      => "1.500 = [COP] 1500.00 (evidence at 6..14); 1.234,56 = [COP] 1234.56"
}

test "other numbers are passed over, and settle nothing" {
  other = each(
    "4471",
    "(601) 555 0101",
    "4,5",
    "0.500",
    "07.01",
    "07.01.2027",
    "Fecha 15.03",
    "10.30 a. m.",
    "v2.10",
    "Pedido No. 12.345",
    "#12.345",
    "ORD-12.345",
    "NIT 900.123.456",
    "900.123.456-7",
    "C.C. 1.020.304.050",
    "19,00 %",
    "2,50kg",
    "3 mil pedidos",
    "2 millones de usuarios",
    "1.234A",
    "10.0.0.1",
    "4.71099",
    "2,50 m",
  )

  expect found("{other}; $1.500") == "$1.500 = COP 1500.00 or 1.50 (no_evidence)"
}

test "a number that only might be money settles nothing" {
  document = spotter.scan("$1.500 {each("10.30", "900.123.456", "1,5 millones")}")
  expect document.amounts.size == 2 and document.verdict == :no_evidence
}

test "unsigned amounts can be turned off" {
  expect found("1.234,56 50 mil $1.500", Config { finds_unsigned: false })
    == "$1.500 = COP 1500.00 or 1.50 (no_evidence)"
}
