// How the numbers of blends and deliveries are written for people.

pub fn blend_code(number: Int) -> Text { "B-{number.zero_pad(4)}" }

pub fn delivery_code(number: Int) -> Text { "D-{number.zero_pad(4)}" }

expect blend_code(12) == "B-0012" and delivery_code(12_345) == "D-12345"
