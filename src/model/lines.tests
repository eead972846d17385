// Writes the lines of the model's log, both sound and spoiled, and says what each one means. It
// only reads the ledger, to see what a step would have to declare.
import ./charts { Substance, resin_names, solvent_names }
import ./entries { Entry, Mistake, NamedStep, Place, Registration, Slip, Work }
import ./ledger { Address, Ledger, Meaning, Step }
import ./pen { Pen }
import ./remarks { Remark }

// The names in each list are different, though barely so.
const specimen_names: List<Text> = ["#ık'-204", "ık'204"]
const joint_names: List<Text> = ["meckel's côte", "meckel's cote"]

pub data Line { bytes: List<u8>, meaning: Meaning }

pub fn of_entry(entry: Entry, so_far: Ledger, edit pen: Pen) -> Line {
  match entry {
    :step(place, work, slip) => {
      declared = with_slip(dissolved_lines(so_far, place, work), slip)
      Draft(place, work, declared, edit pen).line(edit pen)
    }
    :named(step) => named_draft(step, so_far, edit pen).line(edit pen)
    :spoiled(place, work, mistake) => Line {
      bytes: spoiled(place, work, mistake, so_far, edit pen),
      meaning: :malformed,
    }
    :comment => Line { bytes: write([], edit pen).bytes, meaning: :nothing }
  }
}

pub fn of_registration(registration: Registration, edit pen: Pen) -> Line {
  (address, names) = spell(registration.place, edit pen)
  words = names + [pen.keyword("register")]
  flaw = registration.flaw else {
    Written { bytes, remark } = write(words, edit pen)
    return Line { bytes, meaning: :register(address, remark) }
  }

  bytes = match flaw {
    :blot(blot) => pen.blotted(words, blot)
    :declares => write(words + ["dissolving", "1"], edit pen).bytes
    :names_solvent => write(words + [pen.pick(["in", "with"]), "weißgeist"], edit pen).bytes
  }

  Line { bytes, meaning: :malformed }
}

// A line, and what its comment says.
data Written { bytes: List<u8>, remark: Remark }

fn write(words: [Text], edit pen: Pen) -> Written {
  remark = Remark(edit pen)
  has_comment = not remark.text.is_empty() or pen.below(4) == 0
  comment: Text? = if has_comment { pen.pick(["#", "###"]) + remark.text } else { none }
  Written { bytes: pen.line_with(words, comment).into_bytes(), remark }
}

// Returns a spelling of the place, and the two words that it's typed as.
fn spell(place: Place, edit pen: Pen) -> (Address, List<Text>) {
  specimen = pen.name(specimen_names[place.specimen])
  joint = pen.name(joint_names[place.joint])
  (Address { place, specimen: specimen.shown, joint: joint.shown }, [specimen.typed, joint.typed])
}

// An apply or a wash, and the words that it's typed as.
data Draft { step: Step, words: List<Text> }

fn Draft.new(place: Place, work: Work, declared: [Int], edit pen: Pen) -> Draft {
  (address, names) = spell(place, edit pen)
  resin = pen.name(resin_names[work.resin() else 0])
  solvent = pen.name(solvent_names[work.solvent() else 0])
  var words = copy names
  words.append(match work {
    :bare_resin(_) => [pen.keyword("apply"), resin.typed]
    :solution(_, _) => [pen.keyword("apply"), resin.typed, pen.keyword("in"), solvent.typed]
    :wash(_) => [pen.keyword("wash"), pen.keyword("with"), solvent.typed]
  })

  if not declared.is_empty() {
    words.append([pen.keyword("dissolving"), pen.numbers(declared)])
  }

  step = Step {
    address,
    work,
    resin: resin.shown,
    solvent: solvent.shown,
    declared: :lines(declared),
  }

  Draft { step, words }
}

fn Draft.line(self, edit pen: Pen) -> Line {
  Written { bytes, remark } = write(@words, edit pen)
  Line { bytes, meaning: :step(@step, remark) }
}

fn named_draft(step: NamedStep, so_far: Ledger, edit pen: Pen) -> Draft {
  NamedStep { place, work, resin } = step
  var draft = Draft(place, work, [], edit pen)
  named = resin else oldest_dissolved(so_far, place, work) else return draft
  name = pen.name(resin_names[named])
  draft.words.append([pen.keyword("dissolving"), name.typed])
  draft.step.declared = :name(named, name.shown)
  draft
}

fn dissolved_lines(so_far: Ledger, place: Place, work: Work) -> List<Int> {
  so_far.layers_met(place, work, :yes).map(layer => layer.line)
}

fn oldest_dissolved(so_far: Ledger, place: Place, work: Work) -> Substance? {
  so_far.layers_met(place, work, :yes).first()?.resin
}

fn with_slip(lines: [Int], slip: Slip?) -> List<Int> {
  match slip {
    none => copy lines
    some(:forgets_oldest) => copy lines.last_items(max(lines.size - 1, 0))
    some(:forgets_all) => []
    some(:adds(index)) => lines + [Int(index) + 1]
  }
}

fn spoiled(place: Place, work: Work, mistake: Mistake, so_far: Ledger, edit pen: Pen) -> List<u8> {
  lost = dissolved_lines(so_far, place, work)
  var words = Draft(place, work, lost, edit pen).words
  match mistake {
    :blot(_) => {}
    :cut_short => {
      // The first four words of a solution are a sound step, so it isn't cut there.
      sizes: List<Int> = match work {
        :bare_resin(_) => [1, 2, 3]
        :solution(_, _) => [1, 2, 3, 5]
        :wash(_) => [1, 2, 3, 4]
      }

      words.truncate(sizes[pen.below(sizes.size)])
    }
    :no_verb => words.remove(2)
    :no_keyword => if work is :wash(_) { words[3] = "in" } else { words.insert(4, "with") }
    :bad_declaration => {
      // On its own, a word with more than digits would be a name.
      word = pen.pick(["0", "-1", "+1", "1.5", "1;2", "all", "99999999999999999999"])
      if lost.is_empty() {
        words.push("dissolving")
        if not word.bytes.all(byte => byte.is_digit()) { words.push("1") }
      }

      words.push(word)
    }
    :name_not_alone => {
      name = pen.name(resin_names[oldest_dissolved(so_far, place, work) else 0]).typed
      var ending: List<Text> = [name]
      ending.insert(pen.below(2), pen.pick([name, "paraloid", "{lost.first() else 1}", ","]))
      words = Draft(place, work, [], edit pen).words + ["dissolving"] + ending
    }
  }

  if mistake is :blot(blot) { pen.blotted(words, blot) } else { write(words, edit pen).bytes }
}
