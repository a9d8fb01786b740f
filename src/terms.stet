// What a sponsor has promised.
import time { Date }
import ../share/money { Amount }

pub type Title = Text
  where not it.is_blank() and it.char_count() <= 80, "Enter a name of up to 80 characters."

// `starts` and `ends` are the first and the last day on which a gift is matched.
pub data Terms {
  title: Title,
  sponsor_id: Text,
  starts: Date,
  ends: Date,
  cap: Amount,
  donor_limit: Amount?,
  new_donors_only: Bool,
} where starts <= ends, "The last day can't be before the first."
