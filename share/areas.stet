// The parts of checkout, in the order that a shopper meets them.
pub table Area | label: Str {
  cart         | "Cart"
  accounts     | "Accounts"
  discounts    | "Discounts"
  delivery     | "Delivery"
  payments     | "Payments"
  other        | "Other"
}
