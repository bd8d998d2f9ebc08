// Wordings that appear in several places.

// Shown in place of an owner who isn't active.
pub const no_owner = "No owner"

// Gives a notice's whole sentence, as in "Shoppers can't pay with PayPal".
pub fn notice_sentence(shoppers_cannot: Str) -> Text { "Shoppers can't {shoppers_cannot}" }
