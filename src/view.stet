// A plan as one conveyancer sees it. Replies are worded from this, and not from the plan itself.
import ./names { Name }
import ./plan { Plan }

// `private` has the households that the conveyancer doesn't act for.
pub type View { pub readonly plan: Plan, pub readonly private: List<Name> }

pub fn View.new(plan: Plan, private: [Name]) -> View {
  View { plan: plan.concealed(private), private }
}
