import spotter { Scanner }

import ./helpers { found, taken, without_positions }

test found {
  "($1.234,56)"          => "($1.234,56) = COP -1234.56"
  "$ ( 1.234,56 )"       => "$ ( 1.234,56 ) = COP -1234.56"
  "USD ($12.50)"         => "USD ($12.50) = USD -12.50"
  "(12,50 €)"            => "(12,50 €) = EUR -12.50"
  "(12,50) EUR"          => "(12,50) EUR = EUR -12.50"
  "(-$5)"                => "(-$5) = COP -5.00"
  "($1.500)"             => "($1.500) = COP -1500.00 or -1.50 (no_evidence)"
  "-$ 5, $-6, COP-7"     => "-$ 5 = COP -5.00; $-6 = COP -6.00; COP-7 = COP -7.00"
  "−5 € y –$6"           => "−5 € = EUR -5.00; –$6 = COP -6.00"
  "$ 500,00-\r\n"        => "$ 500,00- = COP -500.00"
  "500,00 USD-"          => "500,00 USD- = USD -500.00"
  "500,00- USD"          => "500,00- USD = USD -500.00"
  "($92233720368547759)" => "($92233720368547759) = COP too large"
  "($5 de propina)"      => "$5 = COP 5.00"
  "(propina de $5)"      => "$5 = COP 5.00"
  "en USD (3 pedidos)"   => ""
  "$ - 5, − $6"          => "$ - 5 = COP -5.00; − $6 = COP -6.00"
  "$ -     5,00"         => "5,00 = [COP] 5.00"
  "Domicilio - $5"       => "$5 = COP 5.00"
  "Domicilio-$5"         => "$5 = COP 5.00"
  "-----$5"              => "$5 = COP 5.00"
  "$5-$9"                => "$5 = COP 5.00; $9 = COP 9.00"
  "5€-9€"                => "5€ = EUR 5.00; 9€ = EUR 9.00"
  "$5.-"                 => "$5 = COP 5.00"
}

test "a trailing minus may end any kind of column" {
  end = each("", "\n", "\r", "\t", ";", "|", "\"", " ", "\u{a0}")
  expect found("$500,00-{end}") == "$500,00- = COP -500.00"
}

test "a debit isn't read as a credit" {
  expect found("($500,00-)") == "($500,00-) = COP -500.00"
  expect found("($500 pesos m/cte)") == "($500 pesos m/cte) = COP -500.00"
  expect found("$500−") == "$500− = COP -500.00"
  expect found("Su saldo es $500,00-.") == "$500,00- = COP -500.00"
}

test "each way to write a negative works with each kind of sign, wherever it ends" {
  amounts = ["$5", "COP 5,00", "5,00", "5 pesos", "$5 pesos COP", "$5 pesos m/cte", "$0,005 mil"]
  forms = ["(A)", "( A )", "-A", "A-", "(-A)", "(A-)"]
  (dash, end) = (each("-", "−", "–"), each("", " y", ".", ", y", ")", "\t", ";"))
  for amount in amounts {
    for form in forms {
      text = form.replace("-", dash).replace("A", amount)
      code = if amount == "5,00" { "[COP]" } else { "COP" }
      expect found(text + end) == "{text} = {code} -5.00"
    }
  }
}

test "a dash that leads on to something isn't a minus" {
  text = "$5" + each("-", "−", "–") + each("9", "$9", ".50", ",50", "x", "-")
  expect spotter.scan(text).amounts[0].outcome == :certain(:exact(500))
}

test "a closing mark or a bank's mark doesn't turn a debit into a credit" {
  text = "($45.000=)\n($12.000.-)\n($8.190,00CR)\n($500 DB)\n($7.000 IVA incluido)\n$3.000.-"
  expect found(text)
    == [
      "($45.000=) = COP -45000.00 (evidence at 23..36)",
      "($12.000.-) = COP -12000.00 (evidence at 23..36)",
      "($8.190,00CR) = COP -8190.00",
      "($500 DB) = COP -500.00",
      "$7.000 = COP 7000.00 (evidence at 23..36)",
      "$3.000 = COP 3000.00 (evidence at 23..36)",
    ].join("; ")
}

test "an amount in brackets is read the same with any mark that closes it" {
  closer = each("", "=", ".-", ",-", ".–")
  mark = each("", "CR", " CR", "db", " DB", "\u{a0}Dr", " DR  ")
  var plain = "", marked = ""
  for form in ["($#@)", "$ ( #@ )", "(#@)", "(#@) USD", "(#€@)", "2 USD (#@)"] {
    for digits in ["500", "45.000", "12.50", "8.190,00"] {
      plain.add(form.replace("#", digits).replace("@", "") + "\n")
      marked.add(form.replace("#", digits + closer).replace("@", mark) + "\n")
    }
  }

  var scanner = Scanner.new(), unmarked = taken(marked)
  expect without_positions(edit scanner, marked) == without_positions(edit scanner, plain)
  for added in [closer, mark] {
    if not added.is_empty() { unmarked = unmarked.replace(added, "") }
  }

  expect unmarked == taken(plain)
}

test "brackets that hold anything else make no negative" {
  rest = each(" =", "==", ".", " .-", "  CR", "\tDB", " CRX", " CR abono", " CR DB", "=5")
  expect found("($500{rest})") == "$500 = COP 500.00"
  expect found("($5 mil=)") == "$5 mil = COP 5000.00"
}

test "a closing mark follows the digits, and a bank's mark the whole amount" {
  text = each("($5000= M/CTE)", "(5000 pesos CR)", "($5 mil DB)", "($5000- DR)")
  expect found(text) == "{text} = COP -5000.00"
}
