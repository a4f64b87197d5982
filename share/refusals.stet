// What a guide is told when a tick or a refund is out of date, whether the page or the server finds
// out.
pub const amount_has_changed =
  "The amount has changed, so nothing was recorded. Look it over, and try again."
