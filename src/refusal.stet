// How a book is refused.
import ./story { Place }

pub data Mistake { place: Place, message: Text }
pub data Invalid { mistakes: List<Mistake> }

pub fn refuse_any(take mistakes: List<Mistake>) {
  if not mistakes.is_empty() { fail Invalid { mistakes } }
}
