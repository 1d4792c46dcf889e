// Decides from a column's title what its cells hold.

part of phrase

pub type Kind = currency | codes | money | text
pub data Title { kind: Kind = :text, naming: Naming = :missing, scaling: Scaling = :missing }

// The first rule that applies to any of a title's words decides.
table Rule      | kind: Kind {
  unit_or_code  | :codes
  sign_or_total | :money
  label         | :codes
  money_word    | :money
  other         | :text
}

// A title is read forward, even for the words that go before a number.
type TitleWords {
  leading: Lexicon<Meaning>,
  codes: Lexicon<Rule>,
  money: Lexicon<Rule>,
  scales: Lexicon<Scaling>,
}

// With tables off they're left empty, so that a scanner is as quick to make as it can be.
fn TitleWords.new(config: Config, words: [Entry<Meaning>]) -> TitleWords {
  is_on = config.reads_tables
  TitleWords {
    leading: Lexicon.new(words.filter(word => is_on and word.meaning.goes_before()), :forward),
    codes: lexicon_for(:unit_or_code, config.code_titles.filter(_ => is_on)),
    money: lexicon_for(:money_word, config.money_titles.filter(_ => is_on)),
    scales: Lexicon.new(title_scales.filter(_ => is_on), :forward),
  }
}

fn lexicon_for(rule: Rule, spellings: [Spelling]) -> Lexicon<Rule> {
  entries = spellings.map(text => Entry { text: text.replace("_", " "), meaning: rule })
  Lexicon.new(entries, :forward)
}

pub fn Grammar.title(self, cell: [u8]) -> Title {
  require cell.size <= longest_row
  claim result.naming.is_in(@config)
  claim result.kind is :money or result.scaling is :missing
  claim never panics
  claim terminates

  var spaced = [u8(' '); longest_row]
  for i, byte in cell {
    if byte != '_' { spaced[i] = byte }
  }

  text = spaced[..cell.size]
  if @is_currency_title(text) { return Title { kind: :currency } }

  var rule = Rule.other, naming = Naming.missing, at: Size = 0, is_ignored = false
  var scaling = Scaling.missing, scale_end: Size = 0
  while at < text.size {
    decreases text.size - at

    word = @title_word(text, at) else {
      at += 1
      continue
    }

    if not is_ignored {
      if Int(word.rule) < Int(rule) { rule = word.rule }
      naming = naming.together_with(word.naming)
    }

    // A scale's phrase is one word here, but not above, so that it can't change the column's kind.
    if at >= scale_end and @title_scale_at(text, at) is some(scale) {
      if not is_ignored { scaling = scaling.followed_by(scale.meaning) }
      scale_end = scale.edge
    }

    (at, is_ignored) = (word.end, word.is_per)
  }

  Title { kind: rule.kind, naming, scaling: if rule.kind is :money { scaling } else { :missing } }
}

// Only ASCII's case is ignored in these, so "código" is given with both cases of its accent.
const currency_words: List<Text> = ["moneda", "divisa", "currency"]
const qualifiers: List<Text> = ["tipo", "de", "código", "CÓDIGO", "codigo", "code", "ISO"]

// Whether it has a word for currency, and no other words but qualifiers.
fn Grammar.is_currency_title(self, text: [u8]) -> Bool {
  var has_currency_word = false, at: Size = 0
  while at < text.size {
    decreases text.size - at

    word = text[at..skip_word(text, at)]
    if is_one_of(currency_words, word) {
      has_currency_word = true
    } else if not is_one_of(qualifiers, word) {
      // A sign such as $ or % is a word too.
      if not word.is_empty() or @title_word(text, at) is not none { return false }
    }

    at += max(word.size, 1)
  }

  has_currency_word
}

fn is_one_of(spellings: [Text], word: [u8]) -> Bool {
  spellings.any(spelling => word.size == spelling.size and word.equals_no_case_ascii(spelling))
}

type TitleWord { end: Size, rule: Rule, naming: Naming, is_per: Bool }

// The word that starts here. A known phrase counts as one, so the L of "M/L" is no unit.
fn Grammar.title_word(self, text: [u8], at: Size) -> TitleWord? {
  require at < text.size
  claim if result is some(word) { at < word.end <= text.size }
  claim if result is some(word) { word.naming.is_in(@config) }

  trailing = @after.starting_at(text, at)
  leading = @titles.leading.starting_at(text, at)
  end = max(skip_word(text, at), max(trailing?.edge else at, leading?.edge else at))
  if end == at { return none }

  naming: Naming = if trailing is some(word) { naming_of(word.meaning) } else { :missing }
  rule: Rule = if trailing?.meaning == :unit or @titles.codes.starting_at(text, at) is not none {
    :unit_or_code
  } else if naming is not :missing or leading?.meaning == :total {
    :sign_or_total
  } else if leading?.meaning == :label {
    :label
  } else {
    @titles.money.starting_at(text, at)?.meaning else :other
  }

  TitleWord { end, rule, naming, is_per: leading?.meaning == :per }
}
