// Decides which of the signs before a number are part of its amount.
//
// That can depend on what follows the number, which hasn't arrived when its prefix is read. So a
// lead takes every sign that it can, and notes where it could be cut to leave out a stray. The
// phrase is then read without each stray too, and that stray's rule chooses between the two
// readings.

part of phrase

type Stray =
  | empty_cell   // The "$ -" in "$ - (12,50 €)".
  | tag          // The first "(USD)" in "100 (USD) 400.000 (COP)".
  | description  // The "USD" in "Compra de USD    4.850 COP".

// For each kind of stray that a lead may start with, how many of its bytes follow that.
type Cuts = [u8?; Stray.all.size]

// This is spelled out, since an `every` in Lead's `where` stops the finder's proofs.
inline fn longest_cut(cuts: Cuts) -> u8 {
  [empty_cell, tag, description] = cuts
  max(empty_cell else 0, max(tag else 0, description else 0))
}

inline fn Lead.cut(self, stray: Stray) -> u8? { @cuts[Int(stray)] }

// Notes that what comes before this lead may be a stray, unless a nearer one may be.
inline fn Lead.allow_cut(edit self, stray: Stray) {
  require @size <= sign_reach

  if @cut(stray) is none { @cuts[Int(stray)] = u8(@size) }
}

inline fn Lead.forbid_cut(edit self, stray: Stray) { @cuts[Int(stray)] = none }

// What's left names no currency, since it has at most a bare $.
inline fn Lead.without(self, stray: Stray) -> Lead {
  if @cut(stray) is some(size) { Lead { size, has_minus: @has_minus } } else { self }
}

inline fn Prefix.may_have(self, stray: Stray) -> Bool {
  @lead.cut(stray) is not none or @bracketed?.cut(stray) is not none
}

inline fn Prefix.without(self, stray: Stray) -> Prefix {
  Prefix {
    ..self,
    lead: @lead.without(stray),
    bracketed: @bracketed.map(lead => lead.without(stray)),

    // An unknown sign still garbles the amount after its empty cell, as in "HK$ - (5 EUR)".
    is_garbled: @is_garbled and stray is not :description,
  }
}

inline fn Grammar.read_phrase(
  self,
  prefix: Prefix,
  tail_size: Size,
  look: Look,
  text: [u8],
) -> Phrase {
  require zero_cents_size(text) + tail_size <= text.size
  claim result.is_true_to(prefix, text, @config)

  if prefix.may_have(:empty_cell) {
    short = @read_without(:empty_cell, prefix, tail_size, look, text)
    if can_follow_empty_cell(short) {
      return Phrase { ..short, support: short.support.after_empty_cell() }
    }
  }

  var phrase = @read_suffix(prefix, tail_size, look, text)
  if prefix.may_have(:tag) {
    short = @read_without(:tag, prefix, tail_size, look, text)

    // Even if the tag stays, the number only has the support that it would have without it.
    if overrules_tag(prefix, phrase, short) {
      phrase = short
    } else {
      phrase.support = short.support
    }
  }

  if prefix.may_have(:description) and @may_overrule_description(prefix, phrase, text) {
    short = @read_without(:description, prefix, tail_size, look, text)
    if @overrules_description(phrase, short, text) {
      return Phrase { ..short, support: short.support.after_description(phrase.support) }
    }
  }

  phrase
}

fn Grammar.read_without(
  self,
  stray: Stray,
  prefix: Prefix,
  tail_size: Size,
  look: Look,
  text: [u8],
) -> Phrase {
  require zero_cents_size(text) + tail_size <= text.size
  claim result.is_true_to(prefix.without(stray), text, @config)

  @read_suffix(prefix.without(stray), tail_size, look, text)
}
