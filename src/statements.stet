// The routes that issue statements and show them.
import error
import json { Json }
import system
import time { YearMonth }
import server/http { Request, Response, SignedIn }
import server/verbs { Verbs }
import ./access { Admin, Role }
import ./paging { Listing, Wanted }
import ./settlement
import ./state { database, State }
import ./statement { Kind, Statement }

pub fn add_routes(edit router: http.Router<Text>) {
  router.read("GET /shops/:id/statements", list_for_shop)
  router.read("GET /shops/:id/statements/:month", show)
  router.read("GET /shops/:id/statements/:month/lines", list_lines)
  router.read("GET /statements/:month", list_for_month)

  // This reads all of a shop's payments. A limit would leave a large shop with no way to be paid.
  router.with(http.Options { time_limit: forever, memory: system.no_limit }, group => {
    group.any_cpu(unlimited => unlimited.write("PUT /shops/:id/statements/:month", issue))
  })
}

data StatementView is Json {
  shop: Text,
  name: Text,
  siret: Text,
  month: YearMonth,
  issued_at: Moment,
  payments_cents: Int,
  adjustments_cents: Int,
  payable_cents: Int,
  debt_cents: Int,
}

fn view(id: Str, month: YearMonth, issued: Statement) -> StatementView {
  StatementView {
    shop: id,
    name: issued.name,
    siret: issued.siret,
    month,
    issued_at: issued.issued_at,
    payments_cents: issued.amounts.payments_cents,
    adjustments_cents: issued.amounts.adjustments_cents,
    payable_cents: issued.amounts.payable_cents,
    debt_cents: issued.amounts.debt_cents,
  }
}

fn issue(admin: Admin, request: Request, id: Str, month: YearMonth) -> Response {
  settlement.issue(admin, request, id, month, outcome => match outcome {
    :issued(statement) => http.json_of(201, view(id, month, statement))
    :already_issued(statement) => http.json_of(200, view(id, month, statement))
  })
}

fn list_for_shop(
  caller: SignedIn<Text>,
  request: Request,
  id: Str,
  wanted: Wanted,
) -> Listing<StatementView> {
  database.read(request, state => {
    _ = access.shop(state, caller, id)
    rows = state.statements.all().under(id).reversed()
    Listing(rows.page(wanted.from, wanted.limit, ((_, month), issued) => view(id, month, issued)))
  })
}

fn list_for_month(
  _: Admin,
  request: Request,
  month: YearMonth,
  wanted: Wanted,
) -> Listing<StatementView> {
  database.read(request, state => {
    rows = state.statements.all_with_key(it => it.month, month)
    Listing(rows.page(wanted.from, wanted.limit, ((id, _), issued) => view(id, month, issued)))
  })
}

fn find(state: State, caller: SignedIn<Text>, id: Str, month: YearMonth) -> Statement {
  claim if succeeds {
    (state.shops.row(id)?.owner_id == caller.id or caller.role >= Role.admin.rank)
      and state.statements.row((id, month)) == some(result)
  }

  _ = access.shop(state, caller, id)
  error.found(state.statements.get((id, month)))
}

fn show(caller: SignedIn<Text>, request: Request, id: Str, month: YearMonth) -> StatementView {
  view(id, month, database.read(request, state => find(state, caller, id, month)))
}

data LineView is Json { kind: Kind, serial: Text, reference: Text, at: Moment, cents: Int }

fn list_lines(
  caller: SignedIn<Text>,
  request: Request,
  id: Str,
  month: YearMonth,
  wanted: Wanted,
) -> Listing<LineView> {
  database.read(request, state => {
    _ = find(state, caller, id, month)
    rows = state.statement_lines.all().under((id, month))
    Listing(rows.page(wanted.from, wanted.limit, (_, line) => LineView {
      kind: line.kind,
      serial: line.payment.serial,
      reference: line.payment.reference,
      at: line.payment.at,
      cents: line.cents,
    }))
  })
}
