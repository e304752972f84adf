// Who may do what in a chain that several conveyancers share.
import ./chain { Chain }
import ./names { ChainKey, Name }
import ./protocol { Command }
import ./refusal { Refusal }

// The conveyancer who is asking, and the chain that they're asking about.
pub data Caller { name: Text, key: ChainKey }

pub fn Caller.new(take name: Text, take key: ChainKey) -> Caller { Caller { name, key } }

// What the caller calls the chain.
pub fn Caller.chain_name(self) -> Text { @key.spelled_for(@name) }

fn Caller.acts_for(self, chain: Chain, household: Name) -> Bool {
  chain.conveyancer_for(household, @key.lead) == @name
}

// Whether the caller leads the chain, or acts for one of its households.
pub fn Caller.is_in(self, chain: Chain) -> Bool {
  claim result
    == (@name == @key.lead
      or any name, _ in chain.plan.households { @is_conveyancer_of(chain, name) })

  @name == @key.lead or chain.assigned.any((_, conveyancer) => conveyancer == @name)
}

// The households whose finances the caller may not see.
pub fn Caller.private_households(self, chain: Chain) -> List<Name> {
  claim every name: Name {
    result.has(name) == (chain.plan.households.has(name) and not @is_conveyancer_of(chain, name))
  }

  chain.plan.households.keys().filter(name => not @acts_for(chain, name))
}

pub fn Caller.check_command(self, chain: Chain, command: Command) {
  claim succeeds == @may_give(chain, command)

  match command {
    :amend(:set_savings(name, _)) if not chain.plan.households.has(name) => @check_leads()
    :amend(:set_savings(name, _) | :set_dates(name, _))
      | :amend(:set_offer(name, _) | :drop_offer(name) | :set_debt(name, _) | :drop_debt(name, _))
      | :assign(name, _)
      | :permit(name, _, _)
      | :revoke(name) => @check_acts_for(chain, name)
    :amend(:drop_household(_) | :add_sale(_) | :drop_sale(_)) | :exchange(_) | :commit(_) =>
      @check_leads()
    :amend(:set_price(property, _, _)) => @check_may_price(chain, property)
  }
}

pub fn Caller.check_leads(self) {
  if @name != @key.lead {
    fail Refusal(:denied, "only the lead, {@key.lead}, may do that")
  }
}

// A household that isn't there is left for the request itself to refuse.
pub fn Caller.check_acts_for(self, chain: Chain, name: Name) {
  if chain.plan.households.has(name) and not @acts_for(chain, name) {
    fail Refusal(:denied, "only {chain.conveyancer_for(name, @key.lead)} acts for {name}")
  }
}

fn Caller.check_may_price(self, chain: Chain, property: Name) {
  sale = chain.plan.sales.first_where(sale => sale.property == property) else return
  if @name == @key.lead or @acts_for(chain, sale.buyer) or @acts_for(chain, sale.seller) { return }
  fail Refusal(:denied, "only the lead, or the buyer's or seller's conveyancer, may do that")
}

// ## Terms for the claims

pub spec fn Caller.may_give(self, chain: Chain, command: Command) -> Bool {
  is_lead = @name == @key.lead
  match command {
    :amend(:set_savings(name, _)) => if chain.plan.households.has(name) {
      @is_conveyancer_of(chain, name)
    } else {
      is_lead
    }
    :amend(:set_offer(name, _) | :set_debt(name, _) | :set_dates(name, _))
      | :amend(:drop_offer(name) | :drop_debt(name, _))
      | :permit(name, _, _)
      | :revoke(name)
      | :assign(name, _) => @is_conveyancer_of(chain, name) or not chain.plan.households.has(name)
    :amend(:set_price(property, _, _)) => is_lead or every sale in chain.plan.sales {
      sale.property != property
        or @is_conveyancer_of(chain, sale.buyer)
        or @is_conveyancer_of(chain, sale.seller)
    }
    else => is_lead
  }
}

pub spec fn Caller.is_conveyancer_of(self, chain: Chain, household: Name) -> Bool {
  match chain.assigned.get(household) {
    some(conveyancer) => @name == conveyancer
    none => @name == @key.lead
  }
}
