// What a guide is told when a confirmation is out of date, whether the page or the server finds
// out.
pub const group_has_changed =
  "The group or its price has changed, so nothing was confirmed. Look it over, and try again."

// The same, for a tick or a refund.
pub const amount_has_changed =
  "The amount has changed, so nothing was recorded. Look it over, and try again."
