// Words that several screens use.

pub fn mentions(count: Int) -> Text { count.with_noun("mention", "mentions") }
