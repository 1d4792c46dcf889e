// Says what a money title multiplies its column by, as in "Ventas (millones)".

part of phrase

// It's `unclear` with two different scales, or one that writers don't agree on.
pub type Scaling = missing | zeros(Zeros) | unclear

// These aren't the scales that follow a number, since a title's "mil" may be a name's or a rate's.
const title_scales: List<Entry<Scaling>> = [
  Entry { text: "miles", meaning: :zeros(3) },
  Entry { text: "thousands", meaning: :zeros(3) },
  Entry { text: "millones", meaning: :zeros(6) },
  Entry { text: "millions", meaning: :zeros(6) },
  Entry { text: "miles de millones", meaning: :zeros(9) },
  Entry { text: "mil millones", meaning: :zeros(9) },
  Entry { text: "billions", meaning: :zeros(9) },
  Entry { text: "billones", meaning: :zeros(12) },
  Entry { text: "MM", meaning: :unclear },
]

// What a title gives once it has this word too.
fn Scaling.followed_by(self, word: Scaling) -> Scaling {
  if self is :missing or self == word { word } else { :unclear }
}
