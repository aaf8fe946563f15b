// Everything that is saved: the formulas, and the kitchen that they are made in.
import json { Json }
import ./formula { Formula, Scale }
import ./samples
import ./units { Step, kilogram }

pub data Book {
  formulas: List<Formula>,
  open: Size = 0,
  scale: Scale = :one,
  // The most dough that the mixer takes in one load.
  mixer: Step = 3 * kilogram,
} where open < formulas.size

pub Book is Json

pub fn first_book() -> Book {
  Book { formulas: [samples.brioche(), samples.country_loaf()] }
}

pub fn Book.formula(self) -> Formula { @formulas[@open] }
