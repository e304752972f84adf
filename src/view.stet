// A chain's plan as one conveyancer sees it. A reply's lines about households are worded from this,
// and not from the plan itself.
import ./access { Caller }
import ./chain { Chain }
import ./money { Amount }
import ./names { Name }
import ./plan { Plan }

// What a private household is taken to have, so that TRACE never calls its deposit missing. It's
// pub only for proofs/hidden_finances.stet.
pub const ample_savings: Amount = 1_000_000_000

// `private` has the households that the conveyancer doesn't act for.
pub type View { pub readonly plan: Plan, pub readonly private: List<Name> }

pub fn View.new(chain: Chain, caller: Caller) -> View {
  // A private household's savings cover any deposit.
  claim every name in result.private {
    result.plan.households.get(name) is some(stand_in)
      and every deposit: Amount { deposit <= stand_in.savings }
  }

  private = caller.private_households(chain)
  View { plan: chain.plan.with_stand_ins(private, ample_savings), private }
}
