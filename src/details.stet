// What the association may ask about an item, such as its material or its size.
import json { Json }
import ./promises
import ./rules_file { Wording }

pub type Amount = Decimal(3)
pub type Measurement = Amount where it > 0, "must be more than 0"

// In a detail that's measured, each option but the last has `up_to`, the most that it includes.
pub data Option { name: Wording, up_to: Measurement? }

pub data Detail {
  question: Wording,
  options: Map<Text, Option>,
  usually: Text?,  // the option that's true of an item whose entry doesn't mention this detail
}

// What a display says about one detail.
pub type Value = option(Text) | measured(Measurement)
pub Value is Json { tag = :untagged }

pub fn Detail.is_measured(self) -> Bool { @options.any((_, option) => option.up_to is not none) }

// Whether the options divide all measurements among them, from the smallest up.
pub fn Detail.has_rising_limits(self) -> Bool {
  var below: Amount = 0
  for at, option in @options.values() {
    limit = option.up_to else return at == @options.size - 1
    if limit <= below { return false }
    below = limit
  }

  false
}

// Returns the position of the option that a value stands for.
pub fn Detail.position_of(self, value: Value) -> Size? {
  claim if result is some(at) { at < @options.size }
  claim every at, id in @options.keys() { (result == at) == promises.means(self, value, id) }

  match value {
    :option(id) => @options.keys().find(id)
    :measured(_) if not @is_measured() => none
    :measured(amount) =>
      @options.values().find_where(option => amount <= (option.up_to else amount))
  }
}
