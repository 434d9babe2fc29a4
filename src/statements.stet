// The routes that issue statements and show them.
import json { Json }
import time { YearMonth }
import server/http { Request, Response }
import server/verbs { Verbs }
import ./access { Admin }
import ./settlement
import ./state { database }
import ./statement { Statement }

pub fn add_routes(edit router: http.Router<Text>) {
  router.with(http.Options { cpu: 60s }, group => {
    group.write("PUT /shops/:id/statements/:month", issue)
  })
}

data StatementView is Json {
  shop: Text,
  name: Text,
  siret: Text,
  month: YearMonth,
  issued_at: Moment,
  payments_cents: Int,
  adjustments_cents: Int,
  payable_cents: Int,
  debt_cents: Int,
}

fn view(id: Str, month: YearMonth, issued: Statement) -> StatementView {
  StatementView {
    shop: id,
    name: issued.name,
    siret: issued.siret,
    month,
    issued_at: issued.issued_at,
    payments_cents: issued.amounts.payments_cents,
    adjustments_cents: issued.amounts.adjustments_cents,
    payable_cents: issued.amounts.payable_cents,
    debt_cents: issued.amounts.debt_cents,
  }
}

fn issue(admin: Admin, request: Request, id: Str, month: YearMonth) -> Response {
  database.write(request, admin, (state, tx) => {
    if state.statements.get((id, month)) is some(earlier) {
      return http.json_of(200, view(id, month, earlier))
    }

    http.json_of(201, view(id, month, settlement.issue(edit state, id, month, tx.now)))
  })
}
