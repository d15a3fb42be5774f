pub fn liters(amount: Int) -> Text { "{amount.with_commas()} L" }
pub fn dollars(amount: Int) -> Text { "${amount.with_commas()}" }
pub fn percent(share: F64) -> Text { "{(share * 100.0).to_fixed(0)}%" }
