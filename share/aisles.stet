// The parts of a store, in the order that people usually walk them.
pub table Aisle | label: Str {
  produce       | "Produce"
  bakery        | "Bakery"
  meat          | "Meat and fish"
  dairy         | "Dairy and eggs"
  pantry        | "Pantry"
  drinks        | "Drinks"
  frozen        | "Frozen"
  household     | "Household"
}
