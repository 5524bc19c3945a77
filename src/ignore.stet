// The feelers that --ignore names. The user counts them from 1, and the code from 0.

// One use of the option, such as "7,12".
pub type FeelerList { feelers: List<Size> }

pub FeelerList is Shown {
  fn text(self) -> Text { @feelers.map(feeler => "{feeler + 1}").join(",") }
}

pub FeelerList is FromText {
  misfit = "has to be feelers' numbers with commas between them, such as 7,12"

  fn read(text: Str) -> FeelerList? {
    var feelers = List<Size>()
    for digits in text.split(',') {
      number = try Size.of(try digits.parse_digits(10))
      feelers.push(try Size.of(number - 1))
    }

    FeelerList { feelers }
  }
}

pub fn union(lists: [FeelerList]) -> Set<Size> { Set.of(lists.flat_map(list => list.feelers)) }

pub type Misfit = no_such_feeler(feeler: Size, feelers: Size) | all_ignored

pub Misfit is Shown {
  fn text(self) -> Text {
    match self {
      :no_such_feeler(feeler, feelers) =>
        "--ignore names feeler {feeler + 1}, but the log has only {feelers}"
      :all_ignored => "--ignore names all of the log's feelers"
    }
  }
}

// Checks the ignored feelers against the number that the log has.
pub fn check(ignored: Set<Size>, feelers: Size) {
  claim succeeds == (ignored.size != feelers and every feeler in ignored { feeler < feelers })

  for feeler in ignored {
    if feeler >= feelers { fail Misfit.no_such_feeler(feeler, feelers) }
  }

  if ignored.size == feelers { fail Misfit.all_ignored }
}
