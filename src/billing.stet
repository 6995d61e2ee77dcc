// The accounts screen: what each account owes, and the selected one's receipts and statements.
import time { YearMonth }
import extra/term_ui as ui
import ./account { Account }
import ./app { App }
import ./receipts { Receipt }
import ./serial
import ./widgets { caution, is_letter_pressed }

// An amount's column is wide enough for the largest. With a long currency sign, it wraps.
const columns = [
  ui.TableColumn { title: "Code", width: :at_most(12) },
  ui.TableColumn { title: "Name" },
  ui.TableColumn { title: "Balance", width: :at_most(26), align: :right },
  ui.TableColumn { title: "Limit", width: :at_most(26), align: :right },
]

const receipt_columns = [
  ui.TableColumn { title: "Receipt", width: :fit },
  ui.TableColumn { title: "Date", width: :fixed(10) },
  ui.TableColumn { title: "Payment" },
  ui.TableColumn { title: "Amount", width: :at_most(26), align: :right },
]

pub fn show(edit app: App) {
  accounts = app.desk.accounts(app.settings)
  if app.month is some(month) {
    return show_statement(edit app, accounts[app.account_row], month)
  }

  ui.panel("Accounts: {accounts.size}", height: :fill, padding: (1, 0), () => {
    if accounts.is_empty() {
      return ui.text("List them under \"accounts\" in site.json, and start again.")
    }

    selected = ui.table_list(
      "accounts",
      columns,
      accounts.size,
      app.account_row,
      (row, column) => cell(app, accounts[row], column),
    )
    if selected != app.account_row { (app.account_row, app.receipt_row) = (selected, 0) }
  })

  payer = accounts.get(app.account_row) else return
  if is_letter_pressed('n', "new payment") { app.ask(:method(payer)) }
  if is_letter_pressed('s', "statement") { app.month = app.now.date.year_month() }
  receipt_list(edit app, payer)
}

fn show_statement(edit app: App, holder: Account, month: YearMonth) {
  text = app.statement_text(holder, month)
  lines = text.lines()
  ui.panel("{holder.code}: {month}", height: :fill, padding: (1, 0), () => {
    ui.scroll_list("statement {month}", lines.size, at => ui.label(lines[at]))
  })

  if ui.is_pressed(:left, help: "month before") { app.month = month.plus_months(-1) else month }
  if ui.is_pressed(:right, help: "month after") { app.month = month.plus_months(1) else month }
  if is_letter_pressed('p', "print") { app.print_statement(holder, month) }
  if ui.is_pressed(:escape, help: "back") { app.month = none }
}

fn receipt_list(edit app: App, payer: Account) {
  numbers = app.desk.receipts.of_account(payer.code.spelled)
  ui.panel(
    "{payer.code}'s receipts, after Tab: {numbers.size}",
    height: :fixed(8),
    padding: (1, 0),
    () => {
      app.receipt_row = ui.table_list(
        "receipts",
        receipt_columns,
        numbers.size,
        app.receipt_row,
        (row, column) => receipt_cell(app, app.desk.receipts.all[numbers[row] - 1], column),
      )
    },
  )

  number = numbers.get(app.receipt_row) else return
  if is_letter_pressed('p', "print receipt") { app.print_receipt(number) }
  if is_letter_pressed('r', "reverse") { app.ask_to_reverse(payer, number) }
}

fn receipt_cell(app: App, receipt: Receipt, column: Size) {
  match column {
    0 => ui.label(serial.label(receipt.number))
    1 => ui.label("{receipt.at.date}")
    2 => ui.text("{receipt.method.way.title()}{reversal_note(app, receipt)}")
    else => ui.text(app.settings.amount(receipt.collected()), align: :right)
  }
}

fn reversal_note(app: App, receipt: Receipt) -> Text {
  if receipt.reverses() is some(original) { return ", reverses {serial.label(original)}" }
  later = app.desk.receipts.reversed_by.get(receipt.number) else return ""
  ", REVERSED by {serial.label(later)}"
}

fn cell(app: App, listed: Account, column: Size) {
  code = listed.code.spelled
  match column {
    0 => ui.text(code)
    1 => ui.text(listed.name)
    2 => ui.text(app.settings.balance(app.desk.balance(code)), align: :right)
    else => if listed.credit_limit is some(limit) {
      ui.text(app.settings.amount(limit), align: :right)
    } else if app.settings.account(code) is none {
      ui.text("removed", style: caution, align: :right)
    } else {
      ui.text("no limit", align: :right)
    }
  }
}
