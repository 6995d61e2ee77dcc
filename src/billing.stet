// The accounts screen: what each account owes.
import extra/term_ui as ui
import ./account { Account }
import ./app { App }
import ./widgets { caution }

// An amount's column is wide enough for the largest. With a long currency sign, it wraps.
const columns = [
  ui.TableColumn { title: "Code", width: :at_most(12) },
  ui.TableColumn { title: "Name" },
  ui.TableColumn { title: "Balance", width: :at_most(26), align: :right },
  ui.TableColumn { title: "Limit", width: :at_most(26), align: :right },
]

pub fn show(edit app: App) {
  accounts = app.desk.accounts(app.settings)
  ui.panel("Accounts: {accounts.size}", height: :fill, padding: (1, 0), () => {
    if accounts.is_empty() {
      return ui.text("List them under \"accounts\" in site.json, and start again.")
    }

    app.account_row = ui.table_list(
      "accounts",
      columns,
      accounts.size,
      app.account_row,
      (row, column) => cell(app, accounts[row], column),
    )
  })
}

fn cell(app: App, listed: Account, column: Size) {
  code = listed.code.spelled
  match column {
    0 => ui.text(code)
    1 => ui.text(listed.name)
    2 => ui.text(app.settings.balance(app.desk.balance(code)), align: :right)
    else => if listed.credit_limit is some(limit) {
      ui.text(app.settings.amount(limit), align: :right)
    } else if app.settings.account(code) is none {
      ui.text("removed", style: caution, align: :right)
    } else {
      ui.text("no limit", align: :right)
    }
  }
}
