import ./names { Name }

// Why a change to a problem wasn't made.
pub type Refusal = wrong_total(Int) | repeated_group(Name) | empty_range(group: Name, measure: Name)
