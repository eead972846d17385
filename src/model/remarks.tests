// The model's comments. Each is put together from phrases whose meaning is known, so the model
// never has to search one.
import ./charts { resin_names, solvent_names }
import ./pen { Pen }

// The text that follows a #, and the substances that it names after `apply`, `wash with` and `in`.
pub data Remark {
  text: Text = "",
  resins: List<Int> = [],
  washes: List<Int> = [],
  carriers: List<Int> = [],
}

// A word that means nothing comes between phrases, so that two of them can't make a third. It can't
// be `dissolving`, which is a solvent here, since it may follow the resin `in`.
pub fn Remark.new(edit pen: Pen) -> Remark {
  var remark = Remark { text: pen.pick(["", "", "", " dissolving 1, 2, 3"]) }
  for _ in 0..pen.below(4) {
    remark.text.add(pen.space() + pen.pick(["", "", "(", "\""]))
    if pen.below(2) == 0 { remark.add_phrase(edit pen) } else { remark.add_near_miss(edit pen) }
    remark.text.add(pen.pick(["", "", "", ",", ".", ";", ":", "!", "?", ")", "\""]) + pen.space())
    remark.text.add(pen.pick([
      "no",
      "5%",
      "a 5\" crack",
      "\"x\"",
      "#12",
      "'x",
      "so dissolving 1, 2, 3",
    ]))
  }

  remark
}

fn Remark.add_phrase(edit self, edit pen: Pen) {
  substance = pen.below(4)
  match pen.below(3) {
    0 => {
      resin = typed(resin_names[substance], edit pen)
      @text.add(phrase(["apply"], resin, edit pen))
      @resins.push(substance)

      // Without quotes, the first word of a name may be another resin.
      first_word = resin_names[substance].cut(' ').0
      if not resin.has('"') and resin_names.find_where(name => name == first_word) is some(other) {
        @resins.push(other)
      }
    }
    1 => {
      @text.add(phrase(["wash", "with"], typed(solvent_names[substance], edit pen), edit pen))
      @washes.push(substance)
    }
    else => {
      @text.add(phrase(["in"], typed(solvent_names[substance], edit pen), edit pen))
      @carriers.push(substance)
    }
  }
}

fn Remark.add_near_miss(edit self, edit pen: Pen) {
  resin = typed(resin_names[pen.below(4)], edit pen)
  solvent = solvent_names[pen.below(4)]
  keyword =
    pen.pick(["within", "plug-in", "into", "in the", "in,", "with", "wash", "apply", "rewash with"])
  before_solvent: List<Str> = if pen.below(2) == 0 { ["in"] } else { ["wash", "with"] }
  @text.add(match pen.below(5) {
    0 => phrase([keyword], typed(solvent, edit pen), edit pen)
    1 => phrase(before_solvent, typed(solvent + pen.pick(["s", "-free"]), edit pen), edit pen)
    2 => phrase(before_solvent, pen.name("{solvent} gel").typed, edit pen)
    3 => phrase(before_solvent, resin, edit pen)
    else => phrase([pen.pick(["reapply", "applying", "apply more"])], resin, edit pen)
  })
}

// A log takes a keyword in quotes too.
fn phrase(keywords: [Str], name: Str, edit pen: Pen) -> Text {
  var text = ""
  for keyword in keywords {
    quote = pen.pick(["", "", "", "\""])
    text.add(quote + pen.keyword(keyword) + quote + pen.space())
  }

  text + name
}

// In a comment, even a name that has spaces may be bare.
fn typed(name: Str, edit pen: Pen) -> Text {
  word = pen.name(name).typed
  if pen.below(3) == 0 { word.replace("\"", "") } else { word }
}
