// A chain, on its way to a moving day.
import server/store
import ./plan { Plan }
import ./refusal { Refusal }

pub type Chain { pub readonly plan: Plan = Plan() }

pub Chain is store.Row

pub fn Chain.new() -> Chain { Chain {} }

// Every change to the plan comes through here.
pub fn Chain.amend(edit self, take plan: Plan) fails Refusal { @plan = plan }
