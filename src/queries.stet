// The requests that only read a chain. Each returns its reply.
import ./chain { Chain }
import ./protocol { Query }
import ./reply
import ./wording

pub fn run(chain: Chain, query: Query, _now: Moment) -> Text {
  plan = chain.plan
  match query {
    :show => {
      households = plan.households.size.with_noun("household", "households")
      reply.ok("{households}, {plan.sales.size.with_noun("sale", "sales")}", wording.entries(plan))
    }
    :trace(day) => reply.ok("estimate", wording.money_trail(plan, day))
    :statement(name, day) => {
      plan.check_has(name)
      reply.ok("estimate", wording.statement_for(plan.position(name), day))
    }
  }
}
