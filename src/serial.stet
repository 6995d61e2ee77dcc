// The numbers of tickets and receipts. Each of the two is counted from 1.

// Either a `TicketNumber` or a `ReceiptNumber`.
pub type Serial = Int where 1 <= it <= Size.largest()

// The number as it's printed, which is also its file's name.
pub fn label(number: Serial) -> Text { number.zero_pad(6) }
