// The ways in which money is paid, or put on account.
import ./account { Code }

// A ticket is `not_recorded` if it was closed before the desk asked, or corrects one that was.
pub type Way = cash | card | transfer | account(Code) | not_recorded

pub fn Way.title(self) -> Text {
  match self {
    :cash => "Cash"
    :card => "Card"
    :transfer => "Bank transfer"
    :account(code) => "Account {code}"
    :not_recorded => "Not recorded"
  }
}

// What a switch turns this way into, if it can be switched.
pub fn Way.switched(self) -> Way? {
  match self {
    :cash => :card
    :card => :cash
    :transfer | :account(_) | :not_recorded => none
  }
}

// How an account's payment comes in. Each has its own sum in the takings.
pub table Method | key: u8 | way: Way {
  cash           | 'c'     | :cash
  card           | 'k'     | :card
  transfer       | 't'     | :transfer
}
