// The plan's rules, on plain values. The server decides by these, and the page explains by them.

// A share of someone's pay.
pub type Percent = Int where 1 <= it <= 100, "Enter a whole percentage from 1 to 100."

// What a period asks of everyone.
pub data Terms { limit: Percent, needs_fresh_answers: Bool }
