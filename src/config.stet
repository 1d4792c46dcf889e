// What a scanner looks for, with defaults for statements in Colombia.

import ./currency { Currency, are_distinct, is_listed }
import ./number { Convention }
import ./settler { Capacity }

must only panic explicitly

pub const cop = Currency.new("COP", 2)
pub const usd = Currency.new("USD", 2)
pub const eur = Currency.new("EUR", 2)

pub type Conventions = List<Convention> where not it.is_empty()

pub data Config {
  conventions: Conventions = [:colombian, :english],

  // How many amounts can wait for evidence.
  queue_capacity: Capacity = 1024,

  // The currency of an amount that doesn't name one.
  home: Currency = cop,

  // Whether to report a number that has no currency sign but is written like money, such as
  // 1.234,56. A table's money cells are reported either way.
  finds_unsigned: Bool = true,

  // If a word is given twice for the same side of a number, the later one counts.
  words: List<Word> = default_words(),

  // Whether to read a spreadsheet's export by its column titles.
  reads_tables: Bool = false,

  // A title with one of these words is over codes, even if it has a sign or a word like "total".
  code_titles: List<Spelling> = ["cantidad", "quantity", "fecha", "date", "ID"],

  // A title with one of these is over money, unless it has a unit, a label or one of those above.
  money_titles: List<Spelling> = [
    "precio", "tarifa", "comisión", "comision", "propina", "descuento", "ventas", "IVA", "neto",
    "débito", "debito", "crédito", "credito", "price", "fee", "tip", "tax", "gross", "net", "debit",
    "credit",
  ],
}

// Each currency that an amount can have, once, starting with the home currency.
internal fn Config.currencies(self) -> List<Currency> {
  claim result.first() == @home and are_distinct(result)
  claim every currency: Currency {
    if @has_currency(currency) { is_listed(currency, result) }
  }

  var currencies: List<Currency> = [@home]
  for word in @words {
    :sign(currency) | :name(currency) = word.meaning else continue
    if not currencies.any(known => known.has_code_of(currency)) { currencies.push(currency) }
  }

  currencies
}

internal spec fn Config.has_currency(self, currency: Currency) -> Bool {
  currency == @home or @has_meaning(:sign(currency)) or @has_meaning(:name(currency))
}

internal spec fn Config.has_meaning(self, meaning: Meaning) -> Bool {
  any word in @words { word.meaning == meaning }
}

// A word, a symbol or a phrase. It matches in any case. With `needs_capitals` it doesn't where it's
// written with any of a to z, so PEN can be a sign though "pen" isn't.
pub data Word { text: Spelling, meaning: Meaning, needs_capitals: Bool = false }

// A word has to fit in the text that the scanner keeps around a number.
pub type Spelling = Text where 1 <= it.size <= 64 and not it.has('\n')

pub type Meaning =
  // Goes before or after a number, like USD.
  | sign(Currency)
  // Stands for the home currency unless a sign or a name says otherwise, like $.
  | home_sign
  // Only goes after a number, like "pesos".
  | name(Currency)
  // Follows a number and multiplies it by a power of ten, like "mil", which has 3 zeros.
  | scale(Zeros)
  // Follows a number and has no one meaning, like M, which is a thousand to some writers and a
  // million to others. The amount is reported as unreadable.
  | unclear_scale
  // Joins two other words, like "de" in "2 millones de pesos".
  | link
  // Says that the next number is a name and not money, like "pedido".
  | label
  // Says that a label is followed by money after all, like "total" in "Total pedido 45.000".
  | total
  // Says that a label may be followed by a fee, like "por" in "Tarifa por hora 25000 COP".
  | per
  // Makes a date of the numbers beside it.
  | month
  // Says that a number with no sign measures something other than money, like "kg".
  | unit

pub type Zeros = u8 where it <= 18

pub table Meaning.goes_before(self) -> Bool {
  :sign(_) or :home_sign or :link or :label or :total or :per or :month => true
  :name(_) or :scale(_) or :unclear_scale or :unit                      => false
}

pub fn Meaning.goes_after(self) -> Bool { self is not :label | :total | :per }

// Whether it can make an amount of a whole number.
pub table Meaning.makes_money(self) -> Bool {
  :sign(_) or :home_sign or :name(_) or :scale(_) or :unclear_scale => true
  :link or :label or :total or :per or :month or :unit              => false
}

pub fn default_words() -> List<Word> {
  words(["$"], :home_sign)
    + words(["COP", "COP$", "COL$"], :sign(cop))
    + words(["peso", "pesos", "pesos colombianos", "m/cte", "m.cte", "m/l", "m.l"], :name(cop))
    + words(["USD", "US$", "U$", "U$S", "USD$", "U.S.$"], :sign(usd))
    // A word's spaces match only themselves, so these two are given with each of the five kinds
    // that `space_at` knows. They need capitals, since "pay us $5" is in the home currency.
    + words(["US $", "US\u{a0}$", "US\u{2007}$", "US\u{2009}$"], :sign(usd), needs_capitals: true)
    + words(["US\u{202f}$", "U.S. $", "U.S.\u{a0}$"], :sign(usd), needs_capitals: true)
    + words(["U.S.\u{2007}$", "U.S.\u{2009}$", "U.S.\u{202f}$"], :sign(usd), needs_capitals: true)
    + words(["dólar", "dólares", "dolar", "dolares", "dollar", "dollars"], :name(usd))
    + words(["US dollar", "US dollars", "dólares americanos", "dolares americanos"], :name(usd))
    + words(["dólares estadounidenses", "dolares estadounidenses"], :name(usd))
    + words(["EUR", "€"], :sign(eur))
    + words(["euro", "euros"], :name(eur))
    + words(["GBP", "£"], :sign(Currency.new("GBP", 2)))
    + words(["BRL", "R$"], :sign(Currency.new("BRL", 2)))
    + words(["CAD", "CA$"], :sign(Currency.new("CAD", 2)))
    + words(["dólares canadienses", "dolares canadienses"], :name(Currency.new("CAD", 2)))
    + words(["Canadian dollars"], :name(Currency.new("CAD", 2)))
    + words(["ARS", "AR$", "ARS$"], :sign(Currency.new("ARS", 2)))
    + words(["pesos argentinos"], :name(Currency.new("ARS", 2)))
    + words(["CLP", "CLP$"], :sign(Currency.new("CLP", 0)))
    + words(["pesos chilenos"], :name(Currency.new("CLP", 0)))
    + words(["MXN", "MX$"], :sign(Currency.new("MXN", 2)))
    + words(["pesos mexicanos"], :name(Currency.new("MXN", 2)))
    + words(["AUD"], :sign(Currency.new("AUD", 2)))
    + words(["dólares australianos", "dolares australianos"], :name(Currency.new("AUD", 2)))
    + words(["Australian dollars"], :name(Currency.new("AUD", 2)))
    + words(["UYU"], :sign(Currency.new("UYU", 2)))
    + words(["pesos uruguayos"], :name(Currency.new("UYU", 2)))
    + words(["CHF"], :sign(Currency.new("CHF", 2)))
    + words(["CNY"], :sign(Currency.new("CNY", 2)))
    + words(["CRC"], :sign(Currency.new("CRC", 2)))
    + words(["JPY"], :sign(Currency.new("JPY", 0)))
    + words(["PEN", "S/", "S/."], :sign(Currency.new("PEN", 2)), needs_capitals: true)
    + words(["mil", "k", "thousand"], :scale(3))
    + words(["millón", "millon", "millones", "million", "millions"], :scale(6))
    + words(["billion", "billions"], :scale(9))
    + words(["billón", "billon", "billones"], :scale(12))
    + words(["m", "mm", "mill", "bn", "miles", "millón y medio"], :unclear_scale)
    + words(["millon y medio", "millones y medio", "billón y medio"], :unclear_scale)
    + words(["billon y medio", "billones y medio"], :unclear_scale)
    + words(["de", "del", "of"], :link)
    + words(["#", "no", "nro", "num", "núm", "numero", "número", "n°", "nº", "number"], :label)
    + words(["id", "ref", "referencia", "reference", "pedido", "orden", "order", "factura"], :label)
    + words(["invoice", "guia", "guía", "recibo", "comprobante", "cuenta", "nit", "cc"], :label)
    + words(["c.c", "cedula", "cédula", "tel", "cel", "fecha", "date", "hora", "time"], :label)
    + words(["version", "versión"], :label)
    + words(["total", "subtotal", "valor", "monto", "importe", "saldo", "amount"], :total)
    + words(["balance"], :total)
    + words(["por", "per"], :per)
    + words(["enero", "febrero", "marzo", "abril", "mayo", "junio", "julio", "agosto"], :month)
    + words(["septiembre", "octubre", "noviembre", "diciembre", "january", "february"], :month)
    + words(["march", "april", "june", "july", "august", "september", "october"], :month)
    + words(["november", "december", "ene", "jan", "feb", "mar", "abr", "apr", "may"], :month)
    + words(["jun", "jul", "ago", "aug", "sep", "sept", "oct", "nov", "dic", "dec"], :month)
    + words(["%", "kg", "g", "gr", "lb", "km", "l", "lt", "ml", "h", "horas", "min", "am"], :unit)
    + words(["pm", "a.m", "p.m", "a. m", "p. m", "und", "unidades", "pedidos", "ordenes"], :unit)
    + words(["órdenes", "usuarios", "puntos", "units", "orders", "users", "points"], :unit)
}

fn words(spellings: [Spelling], meaning: Meaning, needs_capitals: Bool = false) -> List<Word> {
  spellings.map(text => Word { text, meaning, needs_capitals })
}
