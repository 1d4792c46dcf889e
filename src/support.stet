// Says whether a number's signs make an amount of it, and whether they let it be evidence. The
// grammar tells this of each sign as it's read.
//
// Only a sign of its own does either. A tag names the currency, but may also stand beside a year or
// a date, so it counts for nothing here.

must only panic explicitly

pub type Support {
  pub readonly has_own_sign: Bool,

  // It had no sign of its own up to the scale after its bracket, as in "(45) millones de pesos".
  is_late: Bool = false,

  // Its only sign might belong to the next number, as in "12.50 USD    45.000".
  is_in_doubt: Bool = false,
}

pub inline fn Support.makes_amount(self) -> Bool { @has_own_sign and not @is_late }
pub inline fn Support.allows_evidence(self) -> Bool { @has_own_sign and not @is_in_doubt }

// Starts with what comes before the number.
pub inline fn Support.new(has_own_sign: Bool) -> Support { Support { has_own_sign } }

pub inline fn Support.with_scale_after_bracket(self) -> Support {
  Support { ..self, is_late: not @has_own_sign }
}

pub inline fn Support.with_sign_after(self, is_tag: Bool, may_be_next_numbers: Bool) -> Support {
  Support {
    ..self,
    has_own_sign: @has_own_sign or not is_tag,
    is_in_doubt: may_be_next_numbers and not @has_own_sign,
  }
}

// An empty cell before a number shows that it's in a row of money.
pub inline fn Support.after_empty_cell(self) -> Support { Support { ..self, is_late: false } }

// The sign that ends a description still shows that the number is money. `with_that_sign` is the
// support that the number has if it takes that sign.
pub inline fn Support.after_description(self, with_that_sign: Support) -> Support {
  Support {
    ..self,
    is_late: @is_late and with_that_sign.is_late,
    is_in_doubt: @is_in_doubt and with_that_sign.is_in_doubt,
  }
}

// A money cell does for its number what a sign would.
pub inline fn Support.in_money_cell(self) -> Support {
  Support { ..self, has_own_sign: true, is_late: false }
}
