// A haulier's account, as the owner lists it in site.json.
import ./identifier { Identifier }
import ./units { Money, Name }

pub type Code = Identifier

pub type Limit = Money where it >= 0, "must be 0 or more"

// A code that's read in any spelling.
pub data ListedCode { spelled: Code }

pub ListedCode is Shown {
  fn text(self) -> Text { @spelled }
}

pub ListedCode is FromText {
  misfit = "must have a letter or a digit"

  fn read(text: Str) -> ListedCode? { ListedCode { spelled: try identifier.parse(text) } }
}

pub data Account { code: ListedCode, name: Name, credit_limit: Limit? = none }

pub type Accounts = List<Account>
  where have_own_codes(it), "can't have a code twice, whatever its case, spaces or punctuation"

fn have_own_codes(accounts: [Account]) -> Bool {
  Set.of(accounts.map(account => account.code.spelled)).size == accounts.size
}
