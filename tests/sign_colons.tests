// Dots and blanks may line up a sign's colon, or a leader of dots may stand for it.
import spotter { Config }

import ./helpers { found_with }

fn found(text: Str) -> Text { found_with(text, Config {}) }

test "lined-up dollars are dollars, and settle no pesos" {
  text = """
    Total USD      : 1,212.50
    Total USD ........ 30.25
    Total USD.....: (7.25)
    Total COP : 45000
    Ventas $45.000
    """

  expect found(text)
    == [
      "USD      : 1,212.50 = USD 1212.50",
      "USD ........ 30.25 = USD 30.25",
      "USD.....: (7.25) = USD -7.25",
      "COP : 45000 = COP 45000.00",
      "$45.000 = COP 45000.00 or 45.00 (no_evidence)",
    ].join("; ")
}

test "no other marks stand for a sign's colon" {
  marks = each(" = ", " - ", "*****", ". ", "... ", " . . . . ", ": .... ", " :: ")
  expect found("Total USD{marks}1,212.50") == "1,212.50 = [COP] 1212.50"
}
