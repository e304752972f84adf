// Proves that a withdrawal holds, whatever anyone sends afterwards. Nothing calls this code.
import ../access { Caller }
import ../chain { Chain }
import ../commands
import ../names { Name }
import ../protocol { Command }

pub data Sent { caller: Caller, command: Command, at: Moment }

fn is_accepted(edit chain: Chain, sent: Sent) -> Bool {
  _ = commands.run(edit chain, sent.caller, sent.command, sent.at) catch _ { return false }

  true
}

// Once its withdrawal is accepted, a household isn't committed unless it's permitted again, at
// a version that nobody could have seen before.
pub fn withdrawal_holds(edit chain: Chain, name: Name, withdrawal: Sent, later: [Sent]) -> Bool {
  proved require withdrawal.command == :revoke(name)
  claim result

  last_seen = chain.version
  if not is_accepted(edit chain, withdrawal) { return true }
  for sent in later {
    invariant chain.version > last_seen and not chain.permissions.has(name)

    is_fresh = sent.command is :permit(who, version, _) and who == name and version > last_seen
    if is_accepted(edit chain, sent) and is_fresh { return true }
  }

  chain.committed_at is none or not chain.plan.households.has(name)
}
