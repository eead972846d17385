// The model's comments. Each is put together from phrases whose meaning is known, so the model
// never has to search one.
import ./charts { resin_names, solvent_names }
import ./pen { Pen }

// The text that follows a #, and the solvents that it names after `in`.
pub data Remark { text: Text = "", carriers: List<Int> = [] }

// A word that means nothing comes between phrases, so that two of them can't make a third.
pub fn Remark.new(edit pen: Pen) -> Remark {
  var remark = Remark {}
  for _ in 0..pen.below(4) {
    remark.text.add(pen.space() + pen.pick(["", "", "(", "\""]))
    if pen.below(2) == 0 { remark.add_phrase(edit pen) } else { remark.add_near_miss(edit pen) }
    remark.text.add(pen.pick(["", "", "", ",", ".", ";", ":", "!", "?", ")", "\""]) + pen.space())
    remark.text.add(pen.pick([
      "no", "5%", "a 5\" crack", "\"x\"", "#12", "'x", "dissolving 1, 2, 3",
    ]))
  }

  remark
}

fn Remark.add_phrase(edit self, edit pen: Pen) {
  solvent = pen.below(4)
  @text.add(phrase(["in"], typed(solvent_names[solvent], edit pen), edit pen))
  @carriers.push(solvent)
}

fn Remark.add_near_miss(edit self, edit pen: Pen) {
  resin = typed(resin_names[pen.below(4)], edit pen)
  solvent = solvent_names[pen.below(4)]
  keyword = pen.pick(["within", "plug-in", "into", "in the", "in,", "with", "wash"])
  @text.add(match pen.below(4) {
    0 => phrase([keyword], typed(solvent, edit pen), edit pen)
    1 => phrase(["in"], typed(solvent + pen.pick(["s", "-free"]), edit pen), edit pen)
    2 => phrase(["in"], pen.name("{solvent} gel").typed, edit pen)
    else => phrase(["in"], resin, edit pen)
  })
}

// A log takes a keyword in quotes too.
fn phrase(keywords: [Str], name: Str, edit pen: Pen) -> Text {
  var text = ""
  for keyword in keywords {
    quote = pen.pick(["", "", "", "\""])
    text.add(quote + pen.keyword(keyword) + quote + pen.space())
  }

  text + name
}

// In a comment, even a name that has spaces may be bare.
fn typed(name: Str, edit pen: Pen) -> Text {
  word = pen.name(name).typed
  if pen.below(3) == 0 { word.replace("\"", "") } else { word }
}
