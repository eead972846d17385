// What a generated test draws: the entries that the model's log is written from.
import ./charts { Substance }
import ./pen { Blot }

// How a step's declarations differ from what it dissolves. Random lines would seldom be right.
pub type Slip = forgets_oldest | forgets_all | adds(u8)

pub type Work =
  | bare_resin(resin: Substance)
  | solution(resin: Substance, solvent: Substance)
  | wash(solvent: Substance)

pub fn Work.resin(self) -> Substance? {
  if self is :bare_resin(resin) | :solution(resin, _) { resin } else { none }
}

pub fn Work.solvent(self) -> Substance? {
  if self is :solution(_, solvent) | :wash(solvent) { solvent } else { none }
}

pub type OneOfTwo = Int where 0 <= it <= 1
pub data Place { specimen: OneOfTwo, joint: OneOfTwo }

// How a step's line is spoiled. Had it been read all the same, it would usually have been valid.
pub type Mistake = blot(Blot) | cut_short | no_verb | no_keyword | bad_declaration | name_not_alone

// A step that declares by name, if at all. Without a resin here, it names that of the oldest layer
// that it dissolves.
pub data NamedStep { place: Place, work: Work, resin: Substance? }

pub type Entry =
  | step(Place, Work, Slip?)
  | named(NamedStep)
  | spoiled(Place, Work, Mistake)
  | comment

// A line that registers a joint. It goes in after so many entries, counting round them as needed.
pub data Registration { after: u8, place: Place, flaw: Flaw? }
pub type Flaw = blot(Blot) | declares | names_solvent

// A drawn list would often be too short to register a joint twice, or so long that all soon exist.
pub type Registrations = [Registration; 5]

// Piles up bare resins, which dissolve nothing, so that joints have enough layers to plan for.
pub type Pile = [(Place, Substance); 10]

pub fn pile_entries(pile: Pile) -> List<Entry> {
  pile.map(((place, resin)) => :step(place, :bare_resin(resin), none))
}
