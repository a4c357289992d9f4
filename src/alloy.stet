// The alloy that the user asks about, with the part of the table that it can form.
import ./measure { Measure }
import ./mixture { Atoms, Phase }

pub data Alloy {
  elements: List<Text>,
  atoms: Atoms,
  phases: List<Phase>,
  measure: Measure,  // It was given in this, and is reported in this.
}
