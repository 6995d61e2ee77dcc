// The ways in which money is paid, or put on account.
import ./account { Code }

// A ticket is `not_recorded` if it was closed before the desk asked, or corrects one that was.
pub type Way = cash | card | account(Code) | not_recorded

pub fn Way.title(self) -> Text {
  match self {
    :cash => "Cash"
    :card => "Card"
    :account(code) => "Account {code}"
    :not_recorded => "Not recorded"
  }
}
