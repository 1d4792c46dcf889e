// Says which currency an amount's signs, a cell, a title or a row names.

part of phrase

// With `home` there's only a bare $. It's `unclear` with two currencies, or one that isn't known.
pub type Naming = missing | home | named(Currency) | unclear

pub spec fn Naming.is_in(self, config: Config) -> Bool {
  if self is :named(currency) { config.has_currency(currency) } else { true }
}

// What two parts of one source name between them.
pub fn Naming.together_with(self, other: Naming) -> Naming {
  match (self, other) {
    (:missing, _) | (:home, :named(_) | :unclear) => other
    (_, :missing | :home) => self
    (:named(first), :named(second)) if first.has_code_of(second) => self
    else => :unclear
  }
}

// A later source only decides if this one names nothing.
pub fn Naming.or_else(self, later: Naming) -> Naming {
  if self is :missing | :home { later } else { self }
}

inline fn Grammar.currency_of(self, naming: Naming) -> Currency {
  if naming is :named(currency) { currency } else { @home }
}

fn naming_of(meaning: Meaning) -> Naming {
  match meaning {
    :sign(currency) | :name(currency) => :named(currency)
    :home_sign => :home
    else => :missing
  }
}

// A currency cell holds one sign or name, or nothing.
pub fn Grammar.currency_cell(self, cell: [u8]) -> Naming {
  claim result.is_in(@config)

  if cell.is_empty() { return :missing }
  word = @after.starting_at(cell, 0) else return :unclear
  naming = naming_of(word.meaning)
  if word.edge < cell.size or naming is :missing { :unclear } else { naming }
}
